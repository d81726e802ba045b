// A trip's record of its alarms.
must not panic

import ./units { Reading }

// Replies give them in this order.
pub type Alarm = too_warm | too_cold | low_o2 | high_co2 | needs_power | door_open | door_waiting

// Sums up the checks at which one alarm held. `first` and `last` are the yard's times.
pub data Summary {
  is_active: Bool,
  first: Size,
  last: Size,
  minutes: Size,
  worst: Reading?,  // Only the alarms about the fruit and the air have a reading.
}

// An alarm has no summary until it has held.
pub data Record {
  checked: Size = 0,
  acked: Size = 0,  // Someone has seen the alarms up to this time.
  too_warm: Summary? = none,
  too_cold: Summary? = none,
  low_o2: Summary? = none,
  high_co2: Summary? = none,
  needs_power: Summary? = none,
  door_open: Summary? = none,
  door_waiting: Summary? = none,
}

pub fn Record.summary(self, alarm: Alarm) -> Summary? {
  match alarm {
    :too_warm => @too_warm
    :too_cold => @too_cold
    :low_o2 => @low_o2
    :high_co2 => @high_co2
    :needs_power => @needs_power
    :door_open => @door_open
    :door_waiting => @door_waiting
  }
}

pub fn Record.is_active(self, alarm: Alarm) -> Bool { @summary(alarm)?.is_active == true }

// Replaces each alarm's summary.
inline fn Record.with_summaries(self, summary: fn(Alarm) -> Summary?) -> Record {
  Record {
    ..self,
    too_warm: summary(:too_warm),
    too_cold: summary(:too_cold),
    low_o2: summary(:low_o2),
    high_co2: summary(:high_co2),
    needs_power: summary(:needs_power),
    door_open: summary(:door_open),
    door_waiting: summary(:door_waiting),
  }
}

// ## Checks

// What a check found of one alarm.
pub type Finding = clear | holds(reading: Reading?)

pub fn Record.after_check(self, now: Size, find: fn(Alarm) -> Finding) -> Record {
  require @counts_are_under(now)

  var record = @with_summaries(alarm => match find(alarm) {
    :clear => @inactive_summary(alarm)
    :holds(reading) => @active_summary(alarm, now, reading)
  })

  record.checked += 1
  record
}

// There's one check a minute, so no count can overflow before the yard's time does.
pub fn Record.counts_are_under(self, now: Size) -> Bool {
  @checked < now and Alarm.all.all(alarm => (@summary(alarm)?.minutes else 0) < now)
}

// No alarm is active once its trip has ended.
pub fn Record.ended(self) -> Record {
  claim result.is_quiet() and result.keeps_all_of(self)

  @with_summaries(alarm => @inactive_summary(alarm))
}

fn Record.inactive_summary(self, alarm: Alarm) -> Summary? {
  Summary { ..try @summary(alarm), is_active: false }
}

fn Record.active_summary(self, alarm: Alarm, now: Size, reading: Reading?) -> Summary {
  require (@summary(alarm)?.minutes else 0) < now

  earlier = @summary(alarm)
  Summary {
    is_active: true,
    first: earlier?.first else now,
    last: now,
    minutes: (earlier?.minutes else 0) + 1,
    worst: reading.map(latest => alarm.worse_of(latest, earlier?.worst else latest)),
  }
}

fn Alarm.worse_of(self, one: Reading, other: Reading) -> Reading {
  if self is :too_cold | :low_o2 { min(one, other) } else { max(one, other) }
}

// ## Being seen

pub fn Record.acknowledged(self, upto: Size) -> Record {
  Record { ..self, acked: max(@acked, upto) }
}

pub fn Record.is_past(self, alarm: Alarm) -> Bool {
  @summary(alarm) is some(summary) and not summary.is_active and summary.last > @acked
}

pub fn Record.needs_attention(self) -> Bool {
  claim result == @is_outstanding()

  Alarm.all.any(alarm => @is_active(alarm) or @is_past(alarm))
}

// ## What the claims mean

pub spec fn is_inactive_copy(after: Summary?, before: Summary?) -> Bool {
  match before {
    some(summary) => after == Summary { ..summary, is_active: false }
    none => after is none
  }
}

// Some alarm is active, or no ACK has covered its last minute.
pub spec fn Record.is_outstanding(self) -> Bool {
  opaque
  any alarm: Alarm {
    @summary(alarm) is some(summary) and (summary.is_active or summary.last > @acked)
  }
}

// So no ACK covers a check that's still to come.
pub spec fn Record.is_no_later_than(self, now: Int) -> Bool {
  @acked <= now and every alarm: Alarm { (@summary(alarm)?.last else 0) <= now }
}

pub spec fn Record.is_quiet(self) -> Bool {
  opaque
  every alarm: Alarm { @summary(alarm)?.is_active != true }
}

pub spec fn Record.keeps_all_of(self, earlier: Record) -> Bool {
  @checked >= earlier.checked and @acked >= earlier.acked and every alarm: Alarm {
    if earlier.summary(alarm) is some(before) {
      @summary(alarm) is some(after)
        and after.first == before.first
        and after.last >= before.last
        and after.minutes >= before.minutes
    }
  }
}

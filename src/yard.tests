import ./air { Air }
import ./alarms { Alarm, Summary }
import ./cherries { Limits, Load }
import ./containers { Settings }
import ./endurance
import ./reports
import ./requests { Command }
import ./trips { Tally }
import ./units { Reading }

type Slot = Int where 0 <= it <= 1
type Pause = Int where 0 <= it <= 50

// A step sends a container its next command, delivers an earlier one again, or lets time pass.
type Step = command(Slot, Command) | redeliver(u8) | wait(Pause)

const ids: List<ContainerId> = ["C1", "C10"]
const loading: Command = :load(Load { kilograms: 20_000 }, 9, Settings {})

// A trip's load, and whether the container was plugged in for each of its minutes.
data Diary {
  id: ContainerId,
  load: Load,
  is_plugged_in: Bool = true,
  has_ended: Bool = false,
  minutes: List<Bool> = [],
}

fn note_command(edit diaries: List<Diary>, id: ContainerId, command: Command) {
  if command is :load(load, _, _) { diaries.push(Diary { id, load }) }
  edit diary = diaries.last_where(each => each.id == id) else panic("it was never loaded")
  if command is :plug | :unplug { diary.is_plugged_in = command is :plug }
  if command is :end { diary.has_ended = true }
}

fn Yard.accepts(edit self, id: ContainerId, order: Order) -> Bool {
  @carry_out(id, order) catch _ { return false }
  true
}

fn Yard.whole_log(self, key: TripKey) -> List<Entry> {
  var entries = List<Entry>()
  loop {
    page = reports.log_page(self, key, entries.size)
    if page.entries.is_empty() { return entries }
    for (_, entry) in page.entries { entries.push(entry) }
  }
}

test "each log matches a diary of its trip, whatever is delivered again" (steps: List<Step>) {
  var state = Yard {}, diaries = List<Diary>(), accepted = List<(ContainerId, Order)>()
  first_steps: List<Step> = [:command(0, loading), :command(1, loading)]
  for step in first_steps + steps {
    match step {
      :command(slot, command) => {
        id = ids[slot]
        order = Order { sequence: accepted.count(((each, _)) => each == id) + 1, command }
        if not state.accepts(id, order) { continue }
        accepted.push((id, order))
        note_command(edit diaries, id, command)
      }
      :redeliver(pick) => {
        (id, order) = accepted[Int(pick) % accepted.size]
        before = state.trips.get(id)?.container
        _ = state.accepts(id, order)
        expect state.trips.get(id)?.container == before
      }
      :wait(minutes) => {
        state.advance(minutes)
        for edit diary in diaries {
          if not diary.has_ended { diary.minutes.grow_by(minutes, diary.is_plugged_in) }
        }
      }
    }
  }

  for id in ids {
    for index, diary in diaries.filter(each => each.id == id) {
      key: TripKey = (id, index + 1)
      expect reports.log_page(state, key, 0).limits
        == Limits { freezing: diary.load.freezing_limit, warm: diary.load.warm_limit }

      entries = state.whole_log(key)

      // A trip that's still running has no entry yet for its current interval.
      intervals = diary.minutes.chunks(15).filter(each => each.size == 15 or diary.has_ended)
      expect entries.size == intervals.size
      for at, interval in intervals {
        expect entries[at].tally.minutes == interval.size
        expect entries[at].tally.unplugged == interval.count(had_power => not had_power)
      }
    }
  }
}

// ## Alarms

type Shift = Int where 0 <= it <= 100

// An ACK picks any trip that there has been, and reaches back some way from now, as a late one
// does.
type AlarmStep = command(Slot, Command) | ack(pick: u8, age: Pause) | wait(Shift)

// A slow model of a trip's alarms, which keeps the container as each check saw it.
data Film {
  key: TripKey,
  start: Size,
  has_ended: Bool = false,
  acked: Int = 0,
  frames: List<Container> = [],
}

fn Film.holds(self, alarm: Alarm, at: Int) -> Bool {
  container = @frames[at]
  climate = container.climate
  match alarm {
    :too_warm => climate.fruit - climate.load.warm_limit > 0.01
    :too_cold => climate.load.freezing_limit - climate.fruit > 0.01
    :low_o2 => climate.air.oxygen < 2
    :high_co2 => climate.air.carbon_dioxide > 18
    :needs_power => not container.is_plugged_in and endurance.estimate(container).minutes < 120
    :door_open => at >= 30 and @frames[at - 30..at + 1].all(frame => frame.door is :open)
    :door_waiting => at >= 180 and @frames[at - 180..at + 1].all(frame => frame.door is :airing)
  }
}

fn Film.summary(self, alarm: Alarm) -> Summary? {
  var held = List<Int>()
  for at in 0..@frames.size {
    if @holds(alarm, at) { held.push(at) }
  }

  (first, last) = (try held.first(), try held.last())
  climates = held.map(at => @frames[at].climate)
  worst = match alarm {
    :too_warm => climates.map(climate => climate.fruit.units).max()
    :too_cold => climates.map(climate => climate.fruit.units).min()
    :low_o2 => climates.map(climate => climate.air.oxygen.units).min()
    :high_co2 => climates.map(climate => climate.air.carbon_dioxide.units).max()
    else => none
  }

  Summary {
    is_active: not @has_ended and last == @frames.size - 1,
    first: @start + first + 1,
    last: @start + last + 1,
    minutes: held.size,
    worst: worst.map(units => Reading.units(units)),
  }
}

// C1 is about to get too warm, and C10 has nearly used up its air. Both are unplugged.
const troubled_start: List<AlarmStep> = [
  :command(1, :load(Load { kilograms: 28_000 }, 40, Settings {})),
  :command(1, :unplug),
  :wait(100),
  :command(1, :open),
  :command(0, :load(Load { kilograms: 20_000 }, 4.8, Settings {})),
  :command(0, :unplug),
]

test "the records and the list match a film of each trip" (steps: List<AlarmStep>) {
  var state = Yard {}, films = List<Film>()
  for step in troubled_start + steps {
    match step {
      :command(slot, command) => {
        id = ids[slot]
        sequence = (state.histories.get(id)?.last_order.sequence else 0) + 1
        if not state.accepts(id, Order { sequence, command }) { continue }
        if command is :load(_, _, _) {
          films.push(Film {
            key: (id, films.count(film => film.key.0 == id) + 1),
            start: state.now,
          })
        }

        edit film = films.last_where(each => each.key.0 == id) else panic("it was never loaded")
        if command is :end { film.has_ended = true }
      }
      :ack(pick, age) => {
        edit film = films[Int(pick) % films.size]
        state.acknowledge(film.key, state.now - age)
        film.acked = max(film.acked, state.now - age)
      }
      :wait(minutes) => {
        for _ in 0..minutes {
          state.advance(1)
          for edit film in films {
            if film.has_ended { continue }
            film.frames.push(state.trips.get(film.key.0)?.container else panic("it's on a trip"))
          }
        }
      }
    }
  }

  var listed = Set<TripKey>()
  for film in films {
    record = state.record(film.key)
    expect record.checked == film.frames.size and record.acked == film.acked
    for alarm in Alarm.all {
      summary = film.summary(alarm)
      expect record.summary(alarm) == summary
      if summary is some(held) and (held.is_active or held.last > film.acked) {
        listed.add(film.key)
      }
    }
  }

  expect state.listed.all().keys() == listed.keys().sorted()
}

// ## The store's rules

const first_entry: EntryKey = ("C1", 1, 1)

// C1 is on its first trip, and has one entry.
fn running_yard() -> Yard {
  var state = Yard {}
  state.carry_out("C1", Order { sequence: 1, command: loading })
  state.advance(15)
  state
}

fn Yard.entry_at(self, key: EntryKey) -> Entry { @log.get(key) else panic("there's no such entry") }

// Returns the rule for which the store would refuse a change.
fn Yard.rule_broken_by(self, change: fn(edit Yard)) -> LogLine? {
  var after = copy self, tx = saved_state.fake_tx("", Moment.epoch())
  change(edit after)
  saved_state.run_rules(self, after, edit tx)
  tx.broken_rule?.text()
}

test "the store refuses a change that removes an entry" {
  expect running_yard().rule_broken_by(state => { state.log.remove(first_entry) })
    == "a log entry is never changed or removed"
}

test "the store refuses a change to any part of an entry" {
  before = running_yard()
  entry = before.entry_at(first_entry)
  forged = each(
    Entry { ..entry, end: 16 },
    Entry { ..entry, fruit: 0 },
    Entry { ..entry, air: Air { oxygen: 5, carbon_dioxide: 12 } },
    Entry { ..entry, tally: Tally { ..entry.tally, unplugged: 1 } },
    Entry { ..entry, tally: Tally { ..entry.tally, coldest_supply: 0 } },
  )
  expect before.rule_broken_by(state => { state.log.put(first_entry, forged) })
    == "a log entry is never changed or removed"
}

test "the store refuses an entry for a trip that has ended, even once the next has begun" {
  var before = running_yard()
  before.carry_out("C1", Order { sequence: 2, command: :end })
  if each(false, true) {
    before.carry_out("C1", Order { sequence: 3, command: loading })
  }

  entry = Entry { ..before.entry_at(first_entry), end: 30 }
  expect before.rule_broken_by(state => { state.log.insert(("C1", 1, 2), entry) })
    == "only a running trip gains an entry"
}

test "the store refuses a change to an ended trip's limits" {
  var before = running_yard()
  before.carry_out("C1", Order { sequence: 2, command: :end })
  forged = Limits { freezing: -4, warm: 5 }
  expect before.rule_broken_by(state => { state.ended_limits.put(("C1", 1), forged) })
    == "an ended trip's limits never change"
  expect before.rule_broken_by(state => { state.ended_limits.remove(("C1", 1)) })
    == "an ended trip's limits never change"
}

test "the store accepts a change that logs the next intervals" {
  expect running_yard().rule_broken_by(state => state.advance(30)) is none
}

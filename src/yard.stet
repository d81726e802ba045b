// The yard's saved state, and the rules that every change to it has to follow.
part alarm_rule, limits_rule, log_rule, order_rule, supply_rule

import server/saved_state
import server/store
import ./air { Air }
import ./alarms { Alarm, Record }
import ./cherries { Limits, Load }
import ./containers { Container, Door, Settings }
import ./controller { Targets }
import ./endurance
import ./rejection { Rejection }
import ./requests { Command, ContainerId, Order, TripKey }
import ./trips { Entry, interval_minutes, Tally, Trip }
import ./units { Ambient }

// Every simulated minute rewrites all of the loaded containers in one change.
const max_loaded = 2_000

// What's remembered of every container that has ever been loaded.
pub data History { last_order: Order, trip_count: Size }

// A container, the number of one of its trips, and the number of an entry, which counts from 1.
pub type EntryKey = (ContainerId, Int, Int)

// The key says it all.
pub data Listing {}

pub type Yard {
  pub readonly now: Size = 0,  // Simulated minutes since the yard was created.
  pub readonly trips: store.Table<ContainerId, Trip> = store.Table(max_rows: max_loaded),
  pub readonly histories: store.Table<ContainerId, History, store.OnDisk> = store.Table(),
  pub readonly log: store.Table<EntryKey, Entry, store.OnDisk> = store.Table(),

  // By container and trip number. A trip that ended before these were kept has no row.
  pub readonly ended_limits: store.Table<(ContainerId, Int), Limits, store.OnDisk> = store.Table(),

  // A running trip has its record with it. One that ended before there were alarms has no row
  // until it's acknowledged.
  pub readonly ended_records: store.Table<TripKey, Record, store.OnDisk> = store.Table(),

  // The trips that need attention, so that listing them doesn't take reading every record.
  pub readonly listed: store.Table<TripKey, Listing, store.OnDisk> = store.Table(),
}

pub Yard is store.Tables

pub const database = saved_state.Database<Yard>.new()

pub Yard is saved_state.Stored {
  // This runs after every change, and nothing is saved if a rule is broken.
  fn rules(before: Yard, after: Yard, edit tx: saved_state.Tx) {
    entries_are_fixed = after.log.all_old_rows(before.log, _ => false)
    kept_entries = tx.keeps_rule("a log entry is never changed or removed", entries_are_fixed)
    proved require kept_entries

    entries_are_timely = after.log.all_changes(
      before.log,
      ((id, trip, _), _, _) => before.trips.get(id)?.number == trip,
    )
    kept_closed = tx.keeps_rule("only a running trip gains an entry", entries_are_timely)
    proved require kept_closed

    limits_are_fixed = after.ended_limits.all_old_rows(before.ended_limits, _ => false)
    kept_limits = tx.keeps_rule("an ended trip's limits never change", limits_are_fixed)
    proved require kept_limits

    // **A trip's limits** are those that it was loaded with, for good.
    proved require after.keeps_limits_since(before)

    // **The trip log** has exactly one entry per interval, and a trip ends with all of them.
    proved require if before.logs_are_exact() { after.logs_are_exact() }
    proved require if before.logs_are_exact() { after.continues_trips_of(before) }

    // **Supply air** is never logged below the freezing limit of the trip's load.
    proved require after.stays_within_limits_since(before)

    // **The door** is unlocked only by OPEN, which stands until CLOSE or END.
    proved require after.doors_wait_for_orders_since(before)

    // No command puts unfit air behind a door that's airing or open.
    proved require after.keeps_unfit_air_locked_since(before)

    // Only time and numbered commands change a container, and no number can be used again.
    proved require after.follows_orders_since(before)

    // **No alarm is lost.** Its trip is listed just while it's active or hasn't been acknowledged.
    proved require after.keeps_alarms_since(before)
  }
}

// ## Commands

// Carries out the container's next order. A repeat of its last one succeeds and does nothing.
pub fn Yard.carry_out(edit self, id: ContainerId, order: Order) {
  // **An order** changes nothing unless it has the next number, and it then uses that number up.
  spec is_next = order.sequence == (old self).last_sequence(id) + 1
  claim if fails or not is_next { identical(self, old self) }
  claim if succeeds { @histories.row(id)?.last_order == order }

  // It's never refused without a reason.
  spec is_repeat = (old @histories).row(id)?.last_order == order
  claim succeeds == (is_repeat or (is_next and (old self).allows(id, order.command)))

  // It does what it says to its own container, and nothing to any other.
  claim if succeeds and is_next {
    is_outcome(order.command, (old @trips).row(id), @trips.row(id))
  }

  claim @differs_only_in(old self, id)

  claim @keeps_alarms_since(old self)
  claim if (old self).alarms_are_sound() { @has_records_after_command(old self) }

  // UNPLUG leaves the very container that the estimate starts from.
  claim if succeeds and is_next and order.command is :unplug {
    (old @trips).row(id) is some(trip) and @trips.row(id)?.container == trip.container.unplugged()
  }

  // **GAS** leaves the fruit's temperature, every log and every alarm record as they were.
  claim if order.command is :gas(_) {
    @trips.row(id)?.container.climate.fruit == (old @trips).row(id)?.container.climate.fruit
      and identical(@log, old @log)
      and identical(@listed, old @listed)
      and every key: TripKey { @record_of(key) == (old self).record_of(key) }
  }

  history = @histories.get(id)
  if history?.last_order == order { return }
  last_sequence = history?.last_order.sequence else 0
  if order.sequence != last_sequence + 1 { fail Rejection.out_of_order }

  var trip_count = history?.trip_count else 0
  match order.command {
    :load(load, fruit, settings) => {
      var container = Container(load, fruit)
      container.set(settings)
      trip_count += 1
      @start_trip(id, Trip(trip_count, @now, container))
    }
    :set(settings) => @edit_container(id, container => container.set(settings))
    :unplug => @edit_container(id, container => { container = container.unplugged() })
    :plug => @edit_container(id, container => { container = container.plugged_in() })
    :open => @edit_container(id, container => container.ask_to_open())
    :close => @edit_container(id, container => container.close())
    :end => @end_trip(id)
    :gas(mix) => @edit_container(id, container => container.gas(mix))
  }

  @histories.put(id, History { last_order: order, trip_count })
}

fn Yard.edit_container(edit self, id: ContainerId, make_edit: fn(edit Container) fails Rejection) {
  claim @keeps_alarms_since(old self)
  claim every key: TripKey { @record_of(key) == (old self).record_of(key) }

  var trip = @trips.get(id) else fail Rejection.empty
  make_edit(edit trip.container)
  trip.watch.drop_forecast()
  @trips.put(id, trip)
}

fn Yard.start_trip(edit self, id: ContainerId, trip: Trip) {
  if @trips.has(id) { fail Rejection.loaded }
  if @trips.size() >= max_loaded { fail Rejection.full }
  @trips.insert(id, trip)
}

fn Yard.end_trip(edit self, id: ContainerId) {
  // A trip that ends is logged up to its last minute.
  claim if (old self).logs_are_exact() and (old @trips).row(id) is some(trip) {
    @is_logged_until(id, trip, @now)
  }

  // Its last entry has the minutes that were left over, just as they were counted.
  claim if (old @trips).row(id) is some(trip) and trip.tally.minutes > 0 {
    @log.row((id, trip.number, (@now - trip.start) / 15 + 1)) is some(entry)
      and entry.tally == trip.tally
      and trip.is_read_by(entry)
  }

  claim @keeps_alarms_since(old self)

  trip = @trips.get(id) else fail Rejection.empty
  if trip.closing_entry(@now) is some(entry) {
    @log.insert((id, trip.number, @whole_intervals(trip) + 1), entry)
  }

  @ended_limits.insert((id, trip.number), trip.container.climate.load.limits())
  record = trip.watch.record.ended()
  @ended_records.insert((id, trip.number), record)
  @relist((id, trip.number), trip.watch.record, record)
  @trips.remove(id)
}

// ## Alarms

pub fn Yard.record(self, id: ContainerId, number: Int) -> Record {
  claim succeeds == (1 <= number <= @trip_count(id))
  claim if succeeds { result == @record_of((id, number)) }

  if not @has_trip(id, number) { fail Rejection.missing }
  if @trips.get(id) is some(trip) and trip.number == number { return trip.watch.record }
  @ended_records.get((id, number)) else Record {}
}

// Notes that someone has seen a trip's alarms up to that minute.
pub fn Yard.acknowledge(edit self, id: ContainerId, number: Int, upto: Size) {
  // **An ACK** is accepted for any trip and any minute that there has been.
  claim succeeds == (1 <= number <= (old self).trip_count(id) and upto <= old @now)
  claim if fails { identical(self, old self) }

  // It raises `acked` in that trip's record, and changes nothing else in any.
  claim if succeeds {
    every key: TripKey {
      before = (old self).record_of(key)
      acked = if key == (id, number) { max(before.acked, upto) } else { before.acked }
      @record_of(key) == Record { ..before, acked }
    }
  }

  claim @keeps_alarms_since(old self)
  claim @now == old @now and identical(@log, old @log) and @has_only_aged_since(old self)

  record = @record(id, number)
  if upto > @now { fail Rejection.range }

  if @trips.get(id)?.number == number {
    _ = @trips.update(id, trip => trip.watch.acknowledge(upto))
  } else {
    @ended_records.put((id, number), record.acknowledged(upto))
  }

  @relist((id, number), record, record.acknowledged(upto))
}

// Keeps the list in step with a change to a trip's record.
fn Yard.relist(edit self, key: TripKey, earlier: Record, record: Record) {
  claim identical(self, Yard { ..old self, listed: @listed })
  claim every other: TripKey {
    if other != key { @listed.row(other) == (old @listed).row(other) }
  }

  claim if ((old @listed).row(key) is not none) == earlier.is_outstanding() {
    (@listed.row(key) is not none) == record.is_outstanding()
  }

  match (earlier.needs_attention(), record.needs_attention()) {
    (false, true) => @listed.put(key, Listing {})
    (true, false) => @listed.remove(key)
    else => {}
  }
}

pub fn Yard.has_trip(self, id: ContainerId, number: Int) -> Bool {
  1 <= number <= (@histories.get(id)?.trip_count else 0)
}

// ## Time

// Each container has taken one step for each minute, and nothing else has happened.
spec fn Yard.has_only_aged_since(self, earlier: Yard) -> Bool {
  identical(@histories, earlier.histories)
    and @extends_logs_of(earlier)
    and every id: ContainerId { @has_aged(earlier, id, @now - earlier.now) }
}

spec fn Yard.has_aged(self, earlier: Yard, id: ContainerId, minutes: Int) -> Bool {
  match (earlier.trips.row(id), @trips.row(id)) {
    (some(trip), some(later)) => later.number == trip.number
      and later.start == trip.start
      and later.container == trip.container.after_minutes(minutes)
    (none, none) => true
    else => false
  }
}

pub fn Yard.advance(edit self, minutes: Size) {
  claim @now == old @now + minutes
  claim @has_only_aged_since(old self)
  claim @stays_within_limits_since(old self)
  claim @keeps_alarms_since(old self)
  claim if (old self).alarms_are_sound() { @has_records_after_minutes(old self, minutes) }

  for done in 0..minutes {
    invariant @now == old @now + done
    invariant @has_only_aged_since(old self)
    invariant @stays_within_limits_since(old self)
    invariant @keeps_alarms_since(old self)
    invariant if (old self).alarms_are_sound() { @has_records_after_minutes(old self, done) }

    // The logs are exact after every minute, and not just after the last.
    invariant if (old self).logs_are_exact() { @logs_are_exact() }

    @pass_minute()
  }
}

fn Yard.pass_minute(edit self) {
  claim @now == old @now + 1
  claim @has_only_aged_since(old self)
  claim @stays_within_limits_since(old self)
  claim if (old self).logs_are_exact() { @logs_are_exact() }
  claim every id: ContainerId {
    if (old @trips).row(id) is some(trip) { @records_minute_of(id, trip) }
  }

  claim @keeps_alarms_since(old self)

  // Every running trip is checked, once.
  claim if (old self).alarms_are_sound() {
    every id: ContainerId {
      if (old @trips).row(id) is some(trip) { @has_checked(id, trip) }
    }
  }

  // **A load that's left unplugged** is listed as needing power for two hours before it's harmed.
  claim if (old self).alarms_are_sound() {
    every id: ContainerId {
      if @trips.row(id) is some(trip)
          and not trip.container.is_plugged_in
          and endurance.is_harmed_within_two_hours(trip.container) {
        trip.watch.record.is_active(:needs_power) and @listed.row((id, trip.number)) is not none
      }
    }
  }

  @now += 1
  ids = @trips.all().keys()
  for done, id in ids {
    invariant identical(@histories, old @histories) and @extends_logs_of(old self)
    invariant @stays_within_limits_since(old self)

    // The trips that are still to be run are a minute behind.
    invariant every each: ContainerId {
      @has_aged(old self, each, if ids[done..].has(each) { 0 } else { 1 })
    }

    invariant if (old self).logs_are_exact() {
      every each: ContainerId {
        @log_is_exact(each, if ids[done..].has(each) { @now - 1 } else { @now })
      }
    }

    // The others have had their minute recorded.
    invariant every each: ContainerId {
      if (old @trips).row(each) is some(trip) {
        if ids[done..].has(each) {
          @trips.row(each) == trip
        } else {
          @records_minute_of(each, trip)
        }
      }
    }

    invariant @keeps_alarms_since(old self)
    invariant if (old self).alarms_are_sound() {
      every each: ContainerId {
        if (old @trips).row(each) is some(trip) and not ids[done..].has(each) {
          @has_checked(each, trip)
        }
      }
    }

    @run_trip(id)
  }
}

// Takes a trip through the minute that has just passed.
fn Yard.run_trip(edit self, id: ContainerId) {
  claim if (old self).log_is_exact(id, @now - 1) { @log_is_exact(id, @now) }

  // Other containers' logs are left alone.
  claim every other: ContainerId {
    every time: Int {
      if other != id and (old self).log_is_exact(other, time) { @log_is_exact(other, time) }
    }
  }

  claim @keeps_alarms_since(old self)
  claim if (old self).alarms_are_sound() and (old @trips).row(id) is some(trip) {
    @has_checked(id, trip)
  }

  var trip = @trips.get(id) else panic("the container is on a trip")
  if trip.pass_minute(@now) is some(entry) {
    @log.insert((id, trip.number, @whole_intervals(trip)), entry)
  }

  earlier = trip.watch.record

  // allow(slow-guard): its loop is over the seven alarms.
  trip.watch.check(trip.container, @now)
  @relist((id, trip.number), earlier, trip.watch.record)
  @trips.put(id, trip)
}

fn Yard.whole_intervals(self, trip: Trip) -> Int { (@now - trip.start) / interval_minutes }

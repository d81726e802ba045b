// The yard's saved tables. Three parts change them, and the rest say what every change has to keep.
part yard/commands, yard/acks, yard/time
part yard/store_rules, yard/alarm_rule, yard/limits_rule, yard/log_rule, yard/order_rule
part yard/supply_rule, yard/time_rule

import server/saved_state
import server/store
import ./air { Air }
import ./alarms { Alarm, Record }
import ./cherries { Limits, Load }
import ./containers { Container, Door, Settings }
import ./controller { Targets }
import ./endurance
import ./rejection { Rejection }
import ./requests { Command, ContainerId, Order, TripKey }
import ./trips { Entry, interval_minutes, Tally, Trip }
import ./units { Ambient }

// Every simulated minute rewrites all of the loaded containers in one change.
const max_loaded = 2_000

// What's remembered of every container that has ever been loaded.
pub data History { last_order: Order, trip_count: Size }

// A trip's key, followed by the number of one of its entries, which counts from 1.
pub type EntryKey = (ContainerId, Int, Int)

// The key says it all.
pub data Listing {}

pub type Yard {
  pub readonly now: Size = 0,  // Simulated minutes since the yard was created.
  pub readonly trips: store.Table<ContainerId, Trip> = store.Table(max_rows: max_loaded),
  pub readonly histories: store.Table<ContainerId, History, store.OnDisk> = store.Table(),
  pub readonly log: store.Table<EntryKey, Entry, store.OnDisk> = store.Table(),

  // A running trip has its limits and its record with it, and END moves them to these tables. They
  // are two because the store refuses any change to a trip's limits, while an ACK has to change its
  // record. A trip that an earlier version ended may also have a row in one and not the other.
  pub readonly ended_limits: store.Table<TripKey, Limits, store.OnDisk> = store.Table(),
  pub readonly ended_records: store.Table<TripKey, Record, store.OnDisk> = store.Table(),

  // The trips that need attention, so that listing them doesn't take reading every record.
  pub readonly listed: store.Table<TripKey, Listing, store.OnDisk> = store.Table(),
}

pub Yard is store.Tables

pub const database = saved_state.Database<Yard>.new()

// ## Looking up a trip

pub fn Yard.has_trip(self, key: TripKey) -> Bool {
  1 <= key.1 <= (@histories.get(key.0)?.trip_count else 0)
}

// Returns none if the trip has ended, or hasn't begun.
fn Yard.running_trip(self, key: TripKey) -> Trip? {
  trip = try @trips.get(key.0)
  if trip.number == key.1 { trip } else { none }
}

// Returns none for a trip that ended before limits were kept.
pub fn Yard.limits(self, key: TripKey) -> Limits? {
  claim result == @logged_limits(key)

  if @running_trip(key) is some(trip) { return trip.container.climate.load.limits() }
  @ended_limits.get(key)
}

// A trip that ended before there were alarms has a blank record, and no row until it has an ACK.
pub fn Yard.record(self, key: TripKey) -> Record {
  claim succeeds == @has_begun(key)
  claim if succeeds { result == @record_of(key) }

  if not @has_trip(key) { fail Rejection.missing }
  if @running_trip(key) is some(trip) { return trip.watch.record }
  @ended_records.get(key) else Record {}
}

fn Yard.whole_intervals(self, trip: Trip) -> Int { (@now - trip.start) / interval_minutes }

// Reads what a reply needs from the yard.
import ./alarms { Record }
import ./cherries { Limits }
import ./containers { Container }
import ./rejection { Rejection }
import ./requests { ContainerId, TripKey }
import ./trips { Entry }
import ./yard { Yard }

// With these, any reply fits in one datagram.
pub const entries_per_status = 4
pub const entries_per_page = 8
pub const trips_per_page = 8

// `entry_count` is for the whole trip, and each of `entries` comes with its number. `limits` is
// none if the trip ended before they were kept.
pub data LogPage { key: TripKey, limits: Limits?, entry_count: Int, entries: List<(Int, Entry)> }

// `container` is none once its trip has ended.
pub data Status { now: Size, sequence: Size, container: Container?, log: LogPage }

pub fn status(state: Yard, id: ContainerId) -> Status {
  // The door and the estimate that a client is told are those of the container that's saved.
  claim if succeeds { result.container == state.trips.row(id)?.container }

  history = state.histories.get(id) else fail Rejection.missing
  latest: TripKey = (id, history.trip_count)
  older_entries = entry_count(state, latest) - entries_per_status
  Status {
    now: state.now,
    sequence: history.last_order.sequence,
    container: state.trips.get(id)?.container,
    log: log_page(state, latest, older_entries),
  }
}

pub fn log_page(state: Yard, key: TripKey, after: Int) -> LogPage {
  // The limits that a client is told are the ones that the yard is proved to keep.
  claim if succeeds { result.limits == state.logged_limits(key) }

  if not state.has_trip(key) { fail Rejection.missing }

  rows = state.log.all().under(key).after((key.0, key.1, after)).limit(entries_per_page).to_list()
  entries = rows.map((((_, _, entry_number), entry)) => (entry_number, entry))
  LogPage { key, limits: state.limits(key), entry_count: entry_count(state, key), entries }
}

fn entry_count(state: Yard, key: TripKey) -> Int {
  [(_, _, last_number)] = state.log.all().under(key).reversed().limit(1).keys()[..] else return 0
  last_number
}

// ## Alarms

pub data TripRecord { key: TripKey, now: Size, record: Record }

pub fn trip_record(state: Yard, key: TripKey) -> TripRecord {
  // The record that a client is told is the one that the yard is proved to keep.
  claim if succeeds { result.record == state.record_of(key) }

  TripRecord { key, now: state.now, record: state.record(key) }
}

// `listed` is for the whole yard.
pub data AlarmPage { now: Size, listed: Size, trips: List<TripRecord> }

pub fn alarm_page(state: Yard, after: TripKey?) -> AlarmPage {
  keys = state.listed.all().after(after).limit(trips_per_page).keys()
  trips = keys.map(key => trip_record(state, key))
  AlarmPage { now: state.now, listed: state.listed.size(), trips }
}

// Reads what a reply needs from the yard.
import ./containers { Container }
import ./rejection { Rejection }
import ./requests { ContainerId }
import ./trips { Entry }
import ./yard { Yard }

// With these, any reply fits in one datagram.
pub const entries_per_status = 4
pub const entries_per_page = 8

// `entry_count` is for the whole trip, and each of `entries` comes with its number.
pub data LogPage { id: ContainerId, trip: Size, entry_count: Int, entries: List<(Int, Entry)> }

pub data Status { now: Size, sequence: Size, container: Container, log: LogPage }

pub fn status(state: Yard, id: ContainerId) -> Status {
  history = state.histories.get(id) else fail Rejection.missing
  trip = state.trips.get(id) else fail Rejection.missing
  older_entries = entry_count(state, id, history.trip_count) - entries_per_status
  Status {
    now: state.now,
    sequence: history.last_order.sequence,
    container: trip.container,
    log: log_page(state, id, history.trip_count, older_entries),
  }
}

pub fn log_page(state: Yard, id: ContainerId, trip: Size, after: Int) -> LogPage {
  rows =
    state.log.all().under((id, trip)).after((id, trip, after)).limit(entries_per_page).to_list()
  entries = rows.map((((_, _, number), entry)) => (number, entry))
  LogPage { id, trip, entry_count: entry_count(state, id, trip), entries }
}

fn entry_count(state: Yard, id: ContainerId, number: Size) -> Int {
  if state.trips.get(id) is some(trip) and trip.number == number { return state.entry_count(trip) }
  fail Rejection.missing
}

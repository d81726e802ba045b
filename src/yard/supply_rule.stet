// What an auditor reads from the log: no entry shows supply air below its load's freezing limit.
part of yard

// This is about the intervals that aren't in the log yet.
spec fn Yard.tallies_are_within_limits(self) -> Bool {
  every id: ContainerId {
    if @trips.row(id) is some(trip) { is_within_limit(trip.tally, trip) }
  }
}

pub proof fn a_new_yard_is_within_limits() { claim Yard {}.tallies_are_within_limits() }

spec fn Yard.new_entries_are_within_limits(self, earlier: Yard) -> Bool {
  every key: EntryKey {
    if @log.row(key) is some(entry) and earlier.log.row(key) is none {
      earlier.trips.row(key.0) is some(trip) and is_within_limit(entry.tally, trip)
    }
  }
}

spec fn Yard.stays_within_limits_since(self, earlier: Yard) -> Bool {
  if earlier.tallies_are_within_limits() {
    @tallies_are_within_limits() and @new_entries_are_within_limits(earlier)
  }
}

spec fn is_within_limit(tally: Tally, trip: Trip) -> Bool {
  if tally.coldest_supply is some(supply) { supply >= trip.container.climate.load.freezing_limit }
}

// What an auditor reads from the log: no entry shows supply air below its load's freezing limit.
part of yard

// This is about the intervals that aren't in the log yet.
spec fn Yard.tallies_have_no_freezing_supply(self) -> Bool {
  every id: ContainerId {
    if @trips.row(id) is some(trip) { has_no_freezing_supply(trip.tally, trip) }
  }
}

pub proof fn a_new_yard_has_no_freezing_supply() { claim Yard {}.tallies_have_no_freezing_supply() }

spec fn Yard.new_entries_have_no_freezing_supply(self, earlier: Yard) -> Bool {
  every key: EntryKey {
    if @log.row(key) is some(entry) and earlier.log.row(key) is none {
      earlier.trips.row(key.0) is some(trip) and has_no_freezing_supply(entry.tally, trip)
    }
  }
}

spec fn Yard.logs_no_freezing_supply_since(self, earlier: Yard) -> Bool {
  if earlier.tallies_have_no_freezing_supply() {
    @tallies_have_no_freezing_supply() and @new_entries_have_no_freezing_supply(earlier)
  }
}

spec fn has_no_freezing_supply(tally: Tally, trip: Trip) -> Bool {
  if tally.coldest_supply is some(supply) { supply >= trip.container.climate.load.freezing_limit }
}

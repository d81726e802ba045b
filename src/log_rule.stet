// What it means for the trip log to have exactly one entry per interval. Yard.rules has every
// change prove that it keeps this true.
part of yard

spec fn Yard.logs_are_exact(self) -> Bool {
  every id: ContainerId { @log_is_exact(id, @now) }
}

pub proof fn a_new_yard_has_exact_logs() { claim Yard {}.logs_are_exact() }

spec fn Yard.log_is_exact(self, id: ContainerId, now: Int) -> Bool {
  trip_count = @histories.row(id)?.trip_count else 0
  later_trips_are_blank = every trip: Int {
    every number: Int {
      if trip > trip_count { @log.row((id, trip, number)) is none }
    }
  }

  later_trips_are_blank
    and if @trips.row(id) is some(trip) {
      trip.number == trip_count
        and trip.start <= now
        and trip.tally.minutes == (now - trip.start) % 15
        and @is_logged_until(id, trip, now - trip.tally.minutes)
    }
}

// There's an entry for each quarter of an hour that begins between the trip's start and `end`, and
// for no other. Each one covers its own quarter, as far as `end`.
spec fn Yard.is_logged_until(self, id: ContainerId, trip: Trip, end: Int) -> Bool {
  every number: Int {
    begins = trip.start + 15 * (number - 1)
    is_due = trip.start <= begins < end
    match @log.row((id, trip.number, number)) {
      some(entry) =>
        is_due and entry.end == min(begins + 15, end) and entry.tally.minutes == entry.end - begins
      none => not is_due
    }
  }
}

spec fn Yard.has_entries_of(self, earlier: Yard) -> Bool {
  every key: EntryKey {
    earlier.log.row(key) is none or @log.row(key) == earlier.log.row(key)
  }
}

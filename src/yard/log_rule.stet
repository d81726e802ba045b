// What it means for the trip log to have exactly one entry per interval. Yard.rules has every
// change prove that it keeps this true.
part of yard

spec fn Yard.logs_are_exact(self) -> Bool {
  every id: ContainerId { @log_is_exact(id, @now) }
}

pub proof fn a_new_yard_has_exact_logs() { claim Yard {}.logs_are_exact() }

spec fn Yard.log_is_exact(self, id: ContainerId, now: Int) -> Bool {
  trip_count = @trip_count(id)
  later_trips_are_blank = every trip_number: Int {
    every entry_number: Int {
      if trip_number > trip_count { @log.row((id, trip_number, entry_number)) is none }
    }
  }

  later_trips_are_blank
    and if @trips.row(id) is some(trip) {
      trip.number == trip_count
        and trip.start <= now
        and trip.tally.minutes == (now - trip.start) % 15
        and @is_logged_until(id, trip, now - trip.tally.minutes)
    }
}

// There's an entry for each quarter of an hour that begins between the trip's start and `end`, and
// for no other. Each one covers its own quarter, as far as `end`.
spec fn Yard.is_logged_until(self, id: ContainerId, trip: Trip, end: Int) -> Bool {
  every entry_number: Int {
    begins = trip.start + 15 * (entry_number - 1)
    is_due = trip.start <= begins < end
    match @log.row((id, trip.number, entry_number)) {
      some(entry) =>
        is_due and entry.end == min(begins + 15, end) and entry.tally.minutes == entry.end - begins
      none => not is_due
    }
  }
}

// An exact log is measured from its trip's start, and only while the trip runs. So a trip has to
// keep its start, end with every minute logged, and never run again.
spec fn Yard.continues_trips_of(self, earlier: Yard) -> Bool {
  @now >= earlier.now and every id: ContainerId {
    new_trips = @trip_count(id) - earlier.trip_count(id)
    match (earlier.trips.row(id), @trips.row(id)) {
      (none, none) => new_trips == 0
      (none, some(trip)) => new_trips == 1 and trip.start == earlier.now
      (some(trip), some(later)) => new_trips == 0 and later.start == trip.start
      (some(trip), none) => new_trips == 0 and @is_logged_until(id, trip, @now)
    }
  }
}

// The log is as it was, apart from new entries for the trips that were running.
spec fn Yard.extends_logs_of(self, earlier: Yard) -> Bool {
  every key: EntryKey {
    @log.row(key) == earlier.log.row(key)
      or (earlier.log.row(key) is none and earlier.trips.row(key.0)?.number == key.1)
  }
}

// The minute that `trip` has just been through is saved, in an entry if it ended an interval.
spec fn Yard.records_minute_of(self, id: ContainerId, trip: Trip) -> Bool {
  later = @trips.row(id) else return false
  if trip.tally.minutes < 14 { return later.tally.adds_minute(trip.tally, trip.container) }

  @log.row((id, trip.number, (@now - trip.start) / 15)) is some(entry)
    and entry.tally.adds_minute(trip.tally, trip.container)
    and later.is_read_by(entry)
    and later.tally == Tally {}
}

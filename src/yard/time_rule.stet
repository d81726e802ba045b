// What time does to the containers.
part of yard

// Each container has taken one step for each minute, and nothing else has happened.
spec fn Yard.has_only_aged_since(self, earlier: Yard) -> Bool {
  identical(@histories, earlier.histories)
    and @extends_logs_of(earlier)
    and every id: ContainerId { @has_aged(earlier, id, @now - earlier.now) }
}

spec fn Yard.has_aged(self, earlier: Yard, id: ContainerId, minutes: Int) -> Bool {
  match (earlier.trips.row(id), @trips.row(id)) {
    (some(trip), some(later)) => later.number == trip.number
      and later.start == trip.start
      and later.container == trip.container.after_minutes(minutes)
    (none, none) => true
    else => false
  }
}

// ## One minute

// Each trip that was running a minute ago has had that minute recorded, and has been checked.
spec fn Yard.has_run_trips_of(self, earlier: Yard) -> Bool {
  every id: ContainerId {
    if earlier.trips.row(id) is some(trip) { @has_run(earlier, id, trip) }
  }
}

spec fn Yard.has_run(self, earlier: Yard, id: ContainerId, trip: Trip) -> Bool {
  @records_minute_of(id, trip) and if earlier.alarms_are_sound() { @has_checked(id, trip) }
}

// This only helps to prove Yard.pass_minute. The trips that are `waiting` are a minute behind, and
// the others have been run.
spec fn Yard.is_partway_through_minute(self, earlier: Yard, waiting: [ContainerId]) -> Bool {
  containers_have_aged = every id: ContainerId {
    @has_aged(earlier, id, if waiting.has(id) { 0 } else { 1 })
  }

  logs_are_still_exact = if earlier.logs_are_exact() {
    every id: ContainerId {
      @log_is_exact(id, if waiting.has(id) { @now - 1 } else { @now })
    }
  }

  others_have_run = every id: ContainerId {
    if earlier.trips.row(id) is some(trip) {
      if waiting.has(id) { @trips.row(id) == trip } else { @has_run(earlier, id, trip) }
    }
  }

  containers_have_aged and logs_are_still_exact and others_have_run
}

// What time does to the containers.
part of yard

// Each container has taken one step for each minute, and nothing else has happened.
spec fn Yard.has_only_aged_since(self, earlier: Yard) -> Bool {
  identical(@histories, earlier.histories)
    and @extends_logs_of(earlier)
    and every id: ContainerId { @has_aged(earlier, id, @now - earlier.now) }
}

spec fn Yard.has_aged(self, earlier: Yard, id: ContainerId, minutes: Int) -> Bool {
  match (earlier.trips.row(id), @trips.row(id)) {
    (some(trip), some(later)) => later.number == trip.number
      and later.start == trip.start
      and later.container == trip.container.after_minutes(minutes)
    (none, none) => true
    else => false
  }
}

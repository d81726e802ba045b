// What it means for a trip's log to show the limits that it was loaded with, for good.
part of yard

// The limits that a trip's log shows.
pub spec fn Yard.logged_limits(self, key: TripKey) -> Limits? {
  match @trips.row(key.0) {
    some(trip) if trip.number == key.1 => limits_of(trip.container.climate.load)
    else => @ended_limits.row(key)
  }
}

// Each trip that had begun shows what it showed before, and a new one shows what its LOAD gave.
spec fn Yard.keeps_logged_limits_since(self, earlier: Yard) -> Bool {
  earlier_trips_are_kept = every key: TripKey {
    if key.1 <= earlier.trip_count(key.0) { @logged_limits(key) == earlier.logged_limits(key) }
  }

  earlier_trips_are_kept and every id: ContainerId {
    if @trip_count(id) != earlier.trip_count(id) {
      @trip_count(id) == earlier.trip_count(id) + 1
        and @histories.row(id)?.last_order.command is some(:load(load, _, _))
        and @logged_limits((id, @trip_count(id))) == limits_of(load)
    }
  }
}

spec fn limits_of(load: Load) -> Limits {
  Limits { freezing: load.freezing_limit, warm: load.warm_limit }
}

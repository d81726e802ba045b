// What it means for no alarm to be lost. Yard.rules has every change prove that it keeps this true.
part of yard

// The record that a trip shows, which is blank if there's no such trip.
pub spec fn Yard.record_of(self, key: TripKey) -> Record {
  match @trips.row(key.0) {
    some(trip) if trip.number == key.1 => trip.watch.record
    else => @ended_records.row(key) else Record {}
  }
}

spec fn Yard.alarms_are_sound(self) -> Bool {
  every id: ContainerId { @watch_is_sound(id) } and every key: TripKey { @record_is_sound(key) }
}

pub proof fn a_new_yard_has_sound_alarms() { claim Yard {}.alarms_are_sound() }

spec fn Yard.watch_is_sound(self, id: ContainerId) -> Bool {
  if @trips.row(id) is some(trip) {
    trip.number == @trip_count(id) and trip.watch.foresees(trip.container.after_minute())
  }
}

spec fn Yard.record_is_sound(self, key: TripKey) -> Bool {
  record = @record_of(key)
  (@listed.row(key) is not none) == record.is_outstanding()
    and record.is_no_later_than(@now)
    and if @ended_records.row(key) is some(ended) {
      key.1 <= @trip_count(key.0) and ended.is_quiet()
    }
}

spec fn Yard.keeps_alarms_since(self, earlier: Yard) -> Bool {
  if earlier.alarms_are_sound() {
    @alarms_are_sound()
      and every key: TripKey { @record_of(key).keeps_all_of(earlier.record_of(key)) }
  }
}

// Each unplugged load that's harmed, or within two hours of it, has needs_power and is listed.
spec fn Yard.lists_loads_that_need_power(self) -> Bool {
  every id: ContainerId {
    if @trips.row(id) is some(trip)
        and not trip.container.is_plugged_in
        and endurance.is_harmed_within_two_hours(trip.container) {
      trip.watch.record.is_active(:needs_power) and @listed.row((id, trip.number)) is not none
    }
  }
}

// ## What each kind of change does to the records

// END makes its trip's alarms inactive, and LOAD begins a blank record. No command does more.
spec fn Yard.has_records_after_command(self, earlier: Yard) -> Bool {
  every key: TripKey {
    (before, after) = (earlier.record_of(key), @record_of(key))
    if earlier.trips.row(key.0)?.number == key.1 and @trips.row(key.0) is none {
      after.checked == before.checked and after.acked == before.acked and every alarm: Alarm {
        alarms.is_inactive_copy(after.summary(alarm), before.summary(alarm))
      }
    } else {
      after == before
    }
  }
}

// Time checks each running trip once a minute, acknowledges nothing and leaves ended trips alone.
spec fn Yard.has_records_after_minutes(self, earlier: Yard, minutes: Int) -> Bool {
  identical(@ended_records, earlier.ended_records) and every id: ContainerId {
    if earlier.trips.row(id) is some(trip) {
      @trips.row(id) is some(later)
        and later.watch.record.checked == trip.watch.record.checked + minutes
        and later.watch.record.acked == trip.watch.record.acked
    }
  }
}

// The trip has had its check for the minute that has just passed.
spec fn Yard.has_checked(self, id: ContainerId, trip: Trip) -> Bool {
  @trips.row(id) is some(later) and later.watch.has_checked(trip.watch, later.container, @now)
}

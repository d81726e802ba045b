// Takes every running trip through the minutes that pass.
part of yard

pub fn Yard.advance(edit self, minutes: Size) {
  claim @now == old @now + minutes
  claim @has_only_aged_since(old self)
  claim @logs_no_freezing_supply_since(old self)
  claim @keeps_alarms_since(old self)
  claim if (old self).alarms_are_sound() { @has_records_after_minutes(old self, minutes) }

  for done in 0..minutes {
    invariant @now == old @now + done
    invariant @has_only_aged_since(old self)
    invariant @logs_no_freezing_supply_since(old self)
    invariant @keeps_alarms_since(old self)
    invariant if (old self).alarms_are_sound() { @has_records_after_minutes(old self, done) }

    // The logs are exact after every minute, and not just after the last.
    invariant if (old self).logs_are_exact() { @logs_are_exact() }

    @pass_minute()
  }
}

fn Yard.pass_minute(edit self) {
  claim @now == old @now + 1
  claim @has_only_aged_since(old self)
  claim @logs_no_freezing_supply_since(old self)
  claim if (old self).logs_are_exact() { @logs_are_exact() }
  claim every id: ContainerId {
    if (old @trips).row(id) is some(trip) { @records_minute_of(id, trip) }
  }

  claim @keeps_alarms_since(old self)

  // Every running trip is checked, once.
  claim if (old self).alarms_are_sound() {
    every id: ContainerId {
      if (old @trips).row(id) is some(trip) { @has_checked(id, trip) }
    }
  }

  // **A load that's left unplugged** is listed as needing power for two hours before it's harmed.
  claim if (old self).alarms_are_sound() {
    every id: ContainerId {
      if @trips.row(id) is some(trip)
          and not trip.container.is_plugged_in
          and endurance.is_harmed_within_two_hours(trip.container) {
        trip.watch.record.is_active(:needs_power) and @listed.row((id, trip.number)) is not none
      }
    }
  }

  @now += 1
  ids = @trips.all().keys()
  for done, id in ids {
    invariant identical(@histories, old @histories) and @extends_logs_of(old self)
    invariant @logs_no_freezing_supply_since(old self)

    // The trips that are still to be run are a minute behind.
    invariant every each: ContainerId {
      @has_aged(old self, each, if ids[done..].has(each) { 0 } else { 1 })
    }

    invariant if (old self).logs_are_exact() {
      every each: ContainerId {
        @log_is_exact(each, if ids[done..].has(each) { @now - 1 } else { @now })
      }
    }

    // The others have had their minute recorded.
    invariant every each: ContainerId {
      if (old @trips).row(each) is some(trip) {
        if ids[done..].has(each) {
          @trips.row(each) == trip
        } else {
          @records_minute_of(each, trip)
        }
      }
    }

    invariant @keeps_alarms_since(old self)
    invariant if (old self).alarms_are_sound() {
      every each: ContainerId {
        if (old @trips).row(each) is some(trip) and not ids[done..].has(each) {
          @has_checked(each, trip)
        }
      }
    }

    @run_trip(id)
  }
}

// Takes a trip through the minute that has just passed.
fn Yard.run_trip(edit self, id: ContainerId) {
  claim if (old self).log_is_exact(id, @now - 1) { @log_is_exact(id, @now) }

  // Other containers' logs are left alone.
  claim every other: ContainerId {
    every time: Int {
      if other != id and (old self).log_is_exact(other, time) { @log_is_exact(other, time) }
    }
  }

  claim @keeps_alarms_since(old self)
  claim if (old self).alarms_are_sound() and (old @trips).row(id) is some(trip) {
    @has_checked(id, trip)
  }

  var trip = @trips.get(id) else panic("the container is on a trip")
  if trip.pass_minute(@now) is some(entry) {
    @log.insert((id, trip.number, @whole_intervals(trip)), entry)
  }

  earlier = trip.watch.record

  // allow(slow-guard): its loop is over the seven alarms.
  trip.watch.check(trip.container, @now)
  @relist((id, trip.number), earlier, trip.watch.record)
  @trips.put(id, trip)
}

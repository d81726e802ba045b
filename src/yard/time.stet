// Takes every running trip through the minutes that pass. time_rule.stet says what that's proved to
// do.
part of yard

pub fn Yard.advance(edit self, minutes: Size) {
  claim @now == old @now + minutes
  claim @has_only_aged_since(old self)
  claim @logs_no_freezing_supply_since(old self)
  claim if (old self).logs_are_exact() { @logs_are_exact() }
  claim @keeps_alarms_since(old self)
  claim if (old self).alarms_are_sound() { @has_records_after_minutes(old self, minutes) }

  for done in 0..minutes {
    invariant @now == old @now + done
    invariant @has_only_aged_since(old self)
    invariant @keeps_alarms_since(old self)
    invariant if (old self).alarms_are_sound() { @has_records_after_minutes(old self, done) }

    // The logs are exact after every minute, and not just after the last.
    invariant if (old self).logs_are_exact() { @logs_are_exact() }

    @pass_minute()
  }
}

fn Yard.pass_minute(edit self) {
  claim @now == old @now + 1
  claim @has_only_aged_since(old self)
  claim @logs_no_freezing_supply_since(old self)
  claim if (old self).logs_are_exact() { @logs_are_exact() }
  claim @keeps_alarms_since(old self)

  // Every running trip has its minute recorded, and is checked once.
  claim @has_run_trips_of(old self)

  // **A load that's left unplugged** is listed as needing power for two hours before it's harmed.
  claim if (old self).alarms_are_sound() { @lists_loads_that_need_power() }

  @now += 1
  ids = @trips.all().keys()
  for done, id in ids {
    invariant identical(@histories, old @histories) and @extends_logs_of(old self)
    invariant @logs_no_freezing_supply_since(old self) and @keeps_alarms_since(old self)
    invariant @is_partway_through_minute(old self, waiting: ids[done..])

    @run_trip(id)
  }
}

// Takes a trip through the minute that has just passed.
fn Yard.run_trip(edit self, id: ContainerId) {
  claim if (old self).log_is_exact(id, @now - 1) { @log_is_exact(id, @now) }

  // Other containers' logs are left alone.
  claim every other: ContainerId {
    every time: Int {
      if other != id and (old self).log_is_exact(other, time) { @log_is_exact(other, time) }
    }
  }

  claim @keeps_alarms_since(old self)
  claim if (old self).alarms_are_sound() and (old @trips).row(id) is some(trip) {
    @has_checked(id, trip)
  }

  var trip = @trips.get(id) else panic("the container is on a trip")
  if trip.pass_minute(@now) is some(entry) {
    @log.insert((id, trip.number, @whole_intervals(trip)), entry)
  }

  earlier = trip.watch.record

  // allow(slow-guard): its loop is over the seven alarms.
  trip.watch.check(trip.container, @now)
  @relist((id, trip.number), earlier, trip.watch.record)
  @trips.put(id, trip)
}

// What every change to the yard has to keep. The files that end in _rule define these terms.
part of yard

pub Yard is saved_state.Stored {
  // This runs after every change, and nothing is saved if a rule is broken.
  fn rules(before: Yard, after: Yard, edit tx: saved_state.Tx) {
    entries_are_fixed = after.log.all_old_rows(before.log, _ => false)
    kept_entries = tx.keeps_rule("a log entry is never changed or removed", entries_are_fixed)
    proved require kept_entries

    entries_are_timely = after.log.all_changes(
      before.log,
      ((id, trip_number, _), _, _) => before.trips.get(id)?.number == trip_number,
    )
    kept_closed = tx.keeps_rule("only a running trip gains an entry", entries_are_timely)
    proved require kept_closed

    limits_are_fixed = after.ended_limits.all_old_rows(before.ended_limits, _ => false)
    kept_limits = tx.keeps_rule("an ended trip's limits never change", limits_are_fixed)
    proved require kept_limits

    // **A trip's limits** are those that it was loaded with, for good.
    proved require after.keeps_logged_limits_since(before)

    // **The trip log** has exactly one entry per interval, and a trip ends with all of them.
    proved require if before.logs_are_exact() { after.logs_are_exact() }
    proved require if before.logs_are_exact() { after.continues_trips_of(before) }

    // **Supply air** is never logged below the freezing limit of the trip's load.
    proved require after.logs_no_freezing_supply_since(before)

    // **The door** is unlocked only by OPEN, which stands until CLOSE or END.
    proved require after.doors_wait_for_orders_since(before)

    // No command puts unfit air behind a door that's airing or open.
    proved require after.keeps_unfit_air_locked_since(before)

    // Only time and numbered commands change a container, and no number can be used again.
    proved require after.follows_orders_since(before)

    // **No alarm is lost.** Its trip is listed just while it's active or hasn't been acknowledged.
    proved require after.keeps_alarms_since(before)
  }
}

// ## What the rules share

// How many trips a container has begun, which is also the number of its latest.
spec fn Yard.trip_count(self, id: ContainerId) -> Int { @histories.row(id)?.trip_count else 0 }

spec fn Yard.has_begun(self, key: TripKey) -> Bool { 1 <= key.1 <= @trip_count(key.0) }

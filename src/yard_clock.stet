// Moves the yard's simulated time. It's saved along with the containers, so it stands still
// whenever they do, as when the server is down or the disk is full.
import server/rules
import ./rejection { Rejection }
import ./yard { database }

// Time can't go back, so one mistyped request shouldn't be able to age every load by years.
const max_minutes_ahead = 24 * 60

// Commands wait while a change is being made.
const minutes_per_change = 15

// Does nothing if the yard has reached that minute already, so a repeated request is harmless.
pub fn advance_to(minute: Size) {
  if minute - database.state().now > max_minutes_ahead { fail Rejection.range }
  while database.state().now < minute {
    database.change(rules.no_caller(), (state, _) => {
      // Another task may have got there first.
      if state.now < minute { state.advance(min(minute - state.now, minutes_per_change)) }
    })
  }
}

// Moves the yard's simulated time. It's saved along with the containers, so it stands still
// whenever they do, as when the server is down or the disk is full.
import tasks
import server/rules
import ./rejection { Rejection }
import ./yard { database }

// Time can't go back, so one mistyped request shouldn't be able to age every load by years.
const max_minutes_ahead = 24 * 60

// Commands wait while a change is being made.
const minutes_per_change = 15

// Simulated minutes for each real one.
pub type Speed = Int where 0 <= it <= 3_600

// Lets time pass until it's canceled. If the machine can't keep up, the yard runs slower, and no
// minute is skipped.
pub fn run(speed: Speed) {
  if speed == 0 {
    _ = tasks.sleep(forever)
    return
  }

  period = 1m / speed
  var due = Clock.monotonic() + period, is_stalled = false
  while tasks.sleep(due - Clock.monotonic()) is :woke {
    due = max(due + period, Clock.monotonic())
    database.change(rules.no_caller(), (state, _) => state.advance(1)) catch e {
      if not is_stalled and not tasks.is_canceled() { Log.line("the yard's time has stopped: {e}") }
      is_stalled = true
      continue
    }

    if is_stalled { Log.line("the yard's time is passing again") }
    is_stalled = false
  }
}

// Does nothing if the yard has reached that minute already, so a repeated request is harmless.
pub fn advance_to(minute: Size) {
  if minute - database.state().now > max_minutes_ahead { fail Rejection.range }
  while database.state().now < minute {
    database.change(rules.no_caller(), (state, _) => {
      // Another task may have got there first.
      if state.now < minute { state.advance(min(minute - state.now, minutes_per_change)) }
    })
  }
}

// Estimates how long a load can safely stay unplugged, by running a copy of its container forward
// with no power. It assumes that no commands come, so the yard's temperature stays as it is.
must not panic

import ./containers { Container }
import ./physics { Climate }
import ./units { Percent }

// The estimate looks this far ahead.
const horizon_minutes = 7 * 24 * 60

// Past these levels, cherries begin to ferment and turn brown.
pub const min_safe_oxygen: Percent = 2
pub const max_safe_carbon_dioxide: Percent = 18

pub type Hazard = too_warm | too_cold | low_o2 | high_co2

// The load is safe for `minutes`, and meets `hazard` in the minute after, if it hasn't already.
// There's no hazard if it outlasts the horizon.
pub data Estimate { minutes: Size, hazard: Hazard? }

pub fn estimate(container: Container) -> Estimate {
  // **The estimate** is never too long: the load is unharmed in every minute of it.
  claim if is_unharmed(container.climate) {
    every minute in 0..=result.minutes { is_unharmed(unplugged_for(container, minute).climate) }
  } else {
    result.minutes == 0 and result.hazard is not none
  }

  // Nor is it too short: unless it's a full week, one more minute does harm.
  claim if is_unharmed(container.climate) and result.minutes != 10_080 {
    not is_unharmed(unplugged_for(container, result.minutes + 1).climate)
  }

  // It names a harm that the load really meets, or has met already.
  spec harmed_at = if is_unharmed(container.climate) { result.minutes + 1 } else { 0 }
  claim match result.hazard {
    some(hazard) => suffers(unplugged_for(container, harmed_at).climate, hazard)
    none => result.minutes == 10_080
  }

  // It's under two hours just when a check would find that the load needs power.
  claim (result.minutes < 120) == is_harmed_within_two_hours(container)

  look_ahead(container, horizon_minutes)
}

// A safe, locked load with the default limits that's **plugged in within its estimate**, and then
// left alone, never gets warm or cold enough for an alarm.
pub proof fn plugging_in_is_in_time(container: Container, minutes_unplugged: Size, minutes: Size) {
  require is_unharmed(container.climate), container.door is :locked, container.has_default_limits()
  require minutes_unplugged <= estimate(container).minutes

  spec plugged = unplugged_for(container, minutes_unplugged).plugged_in()
  claim -1.51 <= plugged.after_minutes(minutes).climate.fruit <= 5.01
}

fn look_ahead(container: Container, horizon: Size) -> Estimate {
  claim if is_unharmed(container.climate) {
    lasts(container, result.minutes, result.hazard is not none)
  } else {
    result.minutes == 0 and result.hazard is not none
  }

  spec harmed_at = if is_unharmed(container.climate) { result.minutes + 1 } else { 0 }
  claim match result.hazard {
    some(hazard) => suffers(unplugged_for(container, harmed_at).climate, hazard)
    none => result.minutes == horizon
  }

  if hazard_in(container.climate) is some(hazard) { return Estimate { minutes: 0, hazard } }

  var future = container.unplugged()
  for minutes in 0..horizon {
    invariant future == unplugged_for(container, minutes)

    future = future.after_minute()
    if hazard_in(future.climate) is some(hazard) { return Estimate { minutes, hazard } }
  }

  Estimate { minutes: horizon, hazard: none }
}

fn hazard_in(climate: Climate) -> Hazard? {
  if climate.fruit > climate.load.warm_limit { return :too_warm }
  if climate.fruit < climate.load.freezing_limit { return :too_cold }
  if climate.air.oxygen < min_safe_oxygen { return :low_o2 }
  if climate.air.carbon_dioxide > max_safe_carbon_dioxide { return :high_co2 }
  none
}

// ## Forecasts

// An unplugged load needs power once its estimate is under this.
pub const warning_minutes = 120

// Making an estimate every minute would be too slow for a full yard. So a forecast is one that
// looks only this far ahead, and is then counted down for as long as it settles the question.
const forecast_minutes = 6 * 60

// `earlier` is the forecast from a minute ago, if only time has changed the container since then.
pub fn forecast(container: Container, earlier: Estimate?) -> Estimate {
  require not container.is_plugged_in

  claim if carries_over(earlier, container) {
    (result.minutes < 120) == is_harmed_within_two_hours(container)
  }

  claim if carries_over(earlier, container) { carries_over(result, container.after_minute()) }

  prove every minutes: Size {
    unplugged_for(container.after_minute(), minutes) == unplugged_for(container, minutes + 1)
  } by {
    steps_add_up(container, minutes)
  }

  if earlier is some(known) and known.minutes > 0 {
    left = Estimate { ..known, minutes: known.minutes - 1 }
    if left.hazard is not none or left.minutes >= warning_minutes { return left }
  }

  look_ahead(container, forecast_minutes)
}

// ## What the claims mean

// Whether the load is harmed now, or would be after up to 120 more minutes with no power.
pub spec fn is_harmed_within_two_hours(container: Container) -> Bool {
  not every minute in 0..=120 { is_unharmed(unplugged_for(container, minute).climate) }
}

// Whether a forecast from a minute ago is still true of the container.
pub spec fn carries_over(earlier: Estimate?, container: Container) -> Bool {
  opaque
  if earlier is some(known) and known.minutes > 0 {
    lasts(container, known.minutes - 1, known.hazard is not none)
  }
}

spec fn lasts(container: Container, minutes: Int, is_then_harmed: Bool) -> Bool {
  is_safe = every minute in 0..=minutes { is_unharmed(unplugged_for(container, minute).climate) }
  is_safe
    and if is_then_harmed {
      not is_unharmed(unplugged_for(container, minutes + 1).climate)
    }
}

spec fn is_unharmed(climate: Climate) -> Bool {
  climate.load.freezing_limit <= climate.fruit <= climate.load.warm_limit
    and climate.air.oxygen >= 2
    and climate.air.carbon_dioxide <= 18
}

spec fn suffers(climate: Climate, hazard: Hazard) -> Bool {
  match hazard {
    :too_warm => climate.fruit > climate.load.warm_limit
    :too_cold => climate.fruit < climate.load.freezing_limit
    :low_o2 => climate.air.oxygen < 2
    :high_co2 => climate.air.carbon_dioxide > 18
  }
}

spec fn unplugged_for(container: Container, minutes: Int) -> Container {
  container.unplugged().after_minutes(minutes)
}

proof fn steps_add_up(container: Container, minutes: Int) {
  require not container.is_plugged_in, minutes >= 0

  claim unplugged_for(container.after_minute(), minutes) == unplugged_for(container, minutes + 1)

  if minutes > 0 { steps_add_up(container, minutes - 1) }
}

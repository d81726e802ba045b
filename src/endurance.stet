// Estimates how long a load can safely stay unplugged, by running a copy of its container forward
// with no power. It assumes that no commands come, so the yard's temperature stays as it is.
must not panic

import ./containers { Container }
import ./physics { Climate }
import ./units { Percent }

// The estimate looks this far ahead.
const horizon_minutes = 7 * 24 * 60

// Past these levels, cherries begin to ferment and turn brown.
pub const min_safe_oxygen: Percent = 2
pub const max_safe_carbon_dioxide: Percent = 18

pub type Hazard = too_warm | too_cold | low_o2 | high_co2

// The load is safe for `minutes`, and meets `hazard` in the minute after, if it hasn't already.
// There's no hazard if it outlasts the horizon.
pub data Estimate { minutes: Size, hazard: Hazard? }

pub fn estimate(container: Container) -> Estimate {
  // **The estimate** is never too long: the load is unharmed in every minute of it.
  claim if is_unharmed(container.climate) {
    every minute in 0..=result.minutes { is_unharmed(unplugged_for(container, minute).climate) }
  } else {
    result.minutes == 0 and result.hazard is not none
  }

  // Nor is it too short: unless it's a full week, one more minute does harm.
  claim if is_unharmed(container.climate) and result.minutes != 10_080 {
    not is_unharmed(unplugged_for(container, result.minutes + 1).climate)
  }

  // It names a harm that the load really meets, or has met already.
  spec harmed_at = if is_unharmed(container.climate) { result.minutes + 1 } else { 0 }
  claim match result.hazard {
    some(hazard) => suffers(unplugged_for(container, harmed_at).climate, hazard)
    none => result.minutes == 10_080
  }

  if hazard_in(container.climate) is some(hazard) { return Estimate { minutes: 0, hazard } }

  var future = container.unplugged()
  for minutes in 0..horizon_minutes {
    invariant future == unplugged_for(container, minutes)

    future = future.after_minute()
    if hazard_in(future.climate) is some(hazard) { return Estimate { minutes, hazard } }
  }

  Estimate { minutes: horizon_minutes, hazard: none }
}

fn hazard_in(climate: Climate) -> Hazard? {
  if climate.fruit > climate.load.warm_limit { return :too_warm }
  if climate.fruit < climate.load.freezing_limit { return :too_cold }
  if climate.air.oxygen < min_safe_oxygen { return :low_o2 }
  if climate.air.carbon_dioxide > max_safe_carbon_dioxide { return :high_co2 }
  none
}

// ## Looking out for harm

const warning_minutes = 120

// Tells, minute after minute, whether an unplugged container's estimate is under two hours. Making
// the estimate each time would be too slow for a full yard, so this keeps a copy of the container
// running that far ahead. The copy waits at the first minute that harms it.
pub type Lookout {
  present: Container,
  future: Container,
  lead: Int where 0 <= it <= warning_minutes,
}

pub fn Lookout.new(container: Container) -> Lookout {
  Lookout { present: container, future: container, lead: 0 }
}

// This takes two steps of the simulation if the container is the last one a minute later. After
// anything else, such as a command, it starts again.
pub fn Lookout.sees_harm_coming(edit self, container: Container) -> Bool {
  require not container.is_plugged_in

  self = if @lead > 0 and @present.after_minute() == container {
    Lookout { present: container, future: @future, lead: @lead - 1 }
  } else {
    Lookout(container)
  }

  while hazard_in(@future.climate) is none {
    if @lead == warning_minutes { return false }
    self = Lookout { ..self, future: @future.after_minute(), lead: @lead + 1 }
  }

  true
}

// ## What the claims mean

spec fn is_unharmed(climate: Climate) -> Bool {
  climate.load.freezing_limit <= climate.fruit <= climate.load.warm_limit
    and climate.air.oxygen >= 2
    and climate.air.carbon_dioxide <= 18
}

spec fn suffers(climate: Climate, hazard: Hazard) -> Bool {
  match hazard {
    :too_warm => climate.fruit > climate.load.warm_limit
    :too_cold => climate.fruit < climate.load.freezing_limit
    :low_o2 => climate.air.oxygen < 2
    :high_co2 => climate.air.carbon_dioxide > 18
  }
}

spec fn unplugged_for(container: Container, minutes: Int) -> Container {
  container.unplugged().after_minutes(minutes)
}

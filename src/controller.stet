// Chooses, each minute, how hard to cool and whether to vent or scrub.
//
// Fresh air costs cooling twice over, since it brings in the yard's heat and lets the fruit breathe
// faster. The scrubber gives off heat too. So while the load is warm, the controller lets the air
// go as stale as is safe, and only holds the gas targets once there's cooling to spare. That goes
// for a cold yard too, where the vent takes out less heat than its oxygen lets the fruit make.
must not panic

import ./physics { Activity, Climate, Supply, Treatment }
import ./units { Celsius, Percent }

// The stalest air that the controller ever settles for.
const oxygen_floor: Percent = 3
const carbon_dioxide_ceiling: Percent = 15

// How far carbon dioxide may overshoot before the vent helps the scrubber.
const scrubber_slack: Percent = 1

// How far above its target the fruit may be, and still count as cooled.
const temperature_slack: Celsius = 1

// The same, above its freezing limit. Supply air can't go below that, so in a hot yard the fruit
// may stay this far over it, whatever its target is.
const freezing_slack: Celsius = 2.5

// Fruit that's held at its target wavers a little. This lets a load whose target is one of its
// limits have its gas targets.
const on_target_slack: Celsius = 0.01

// Degrees of colder supply air, for each degree that the fruit is too warm.
const gain = 4

pub type TargetTemperature = Celsius where -4 <= it <= 30
pub type TargetOxygen = Percent where oxygen_floor <= it <= 20
pub type TargetCarbonDioxide = Percent where 0.5 <= it <= carbon_dioxide_ceiling

// Oxygen is held up to its target, and carbon dioxide down to its own. The unit never moves them
// the other way, which takes the fruit's breathing or a GAS.
pub data Targets {
  temperature: TargetTemperature = 0,
  oxygen: TargetOxygen = 5,
  carbon_dioxide: TargetCarbonDioxide = 12,
}

pub fn hold_targets(climate: Climate, targets: Targets) -> Activity {
  // However badly the load needs cooling, it's never left to suffocate.
  claim if climate.air.oxygen < 3 or climate.air.carbon_dioxide > 16 { result.vents() }

  if is_warm(climate, targets) { return cool_first(climate, targets) }

  // A gas target is only a wish, so the vent ignores one that would freeze the load. The scrubber
  // needn't, since it gives off heat.
  wanted = choose_treatment(climate, targets.oxygen, targets.carbon_dioxide)
  var holding = run(climate, targets, wanted)
  if freezes(climate, targets, holding) {
    holding = run(climate, targets, Treatment { ..wanted, vents: needed_treatment(climate).vents })
  }

  // A load that isn't warm is cooled first too, if what's left of its wishes would overheat it.
  if overheats(climate, targets, holding) { cool_first(climate, targets) } else { holding }
}

// Flushes the container with fresh air so that its door can open, and keeps cooling meanwhile.
pub fn air_out(climate: Climate, targets: Targets) -> Activity {
  airing = run(climate, targets, Treatment { vents: true, scrubs: false })

  // This load is cooled first. Fresh air couldn't open its door yet, and could make it give off
  // more heat than the unit removes.
  if climate.outbreathes_vent()
      and (is_warm(climate, targets) or overheats(climate, targets, airing)) {
    return cool_first(climate, targets)
  }

  airing
}

// Gives the load just the air that it needs.
fn cool_first(climate: Climate, targets: Targets) -> Activity {
  run(climate, targets, needed_treatment(climate))
}

// Gives the air this treatment, with the supply air that suits it.
pub fn run(climate: Climate, targets: Targets, treatment: Treatment) -> Activity {
  // The default limits leave the supply air room to make up for any yard and any treatment.
  claim if climate.load.freezing_limit == -1.5
      and climate.load.warm_limit == 5
      and -1.5 <= targets.temperature <= 5
      and -1.51 <= climate.fruit <= 5.01 {
    -1.51 <= climate.fruit_after_minute(result) <= 5.01
  }

  :running(choose_supply(climate, targets.temperature, treatment), treatment)
}

fn is_warm(climate: Climate, targets: Targets) -> Bool {
  climate.fruit > targets.temperature + temperature_slack
    and climate.fruit > climate.load.freezing_limit + freezing_slack
}

// Whether a minute of this activity would leave the fruit above its warm limit, and off its target.
fn overheats(climate: Climate, targets: Targets, activity: Activity) -> Bool {
  fruit = climate.fruit_after_minute(activity)
  fruit > climate.load.warm_limit and fruit > targets.temperature + on_target_slack
}

// Whether it would leave the fruit below its freezing limit and off its target, in a freezing yard.
fn freezes(climate: Climate, targets: Targets, activity: Activity) -> Bool {
  limit = climate.load.freezing_limit
  climate.ambient < limit
    and climate.fruit_after_minute(activity) < min(limit, targets.temperature - on_target_slack)
}

fn needed_treatment(climate: Climate) -> Treatment {
  choose_treatment(climate, oxygen_floor, carbon_dioxide_ceiling)
}

fn choose_treatment(
  climate: Climate,
  least_oxygen: TargetOxygen,
  most_carbon_dioxide: TargetCarbonDioxide,
) -> Treatment {
  excess = climate.air.carbon_dioxide - most_carbon_dioxide
  Treatment {
    vents: climate.air.oxygen < least_oxygen or excess > scrubber_slack,
    scrubs: excess > 0,
  }
}

fn choose_supply(climate: Climate, target: TargetTemperature, treatment: Treatment) -> Supply {
  claim climate.load.freezing_limit <= result <= climate.load.warm_limit

  offset = Celsius.units(climate.heat_gain(treatment) / physics.supply_watts_per_degree)
  ideal = target - offset - (climate.fruit - target) * gain

  // The cartons nearest the unit take on the supply air's temperature, however warm the rest are.
  min(max(ideal, climate.load.freezing_limit), climate.load.warm_limit)
}

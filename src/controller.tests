import ./air { Air, Gas, outside_air }
import ./cherries { FreezingLimit, FruitTemperature, Load }
import ./units { Ambient }

fn fresh_load(fruit: FruitTemperature, ambient: Ambient = 25) -> Climate {
  Climate { load: Load { kilograms: 20_000 }, ambient, fruit, air: outside_air }
}

// Returns whether the controller vents, and whether it scrubs.
fn choice(
  climate: Climate,
  oxygen: Gas,
  carbon_dioxide: Gas,
  targets: Targets = Targets {},
) -> (Bool, Bool) {
  activity = hold_targets(Climate { ..climate, air: Air { oxygen, carbon_dioxide } }, targets)
  (activity.vents(), activity.scrubs())
}

test "a cold load is vented for oxygen, and scrubbed for carbon dioxide" {
  expect choice(fresh_load(0), 5, 12) == (false, false)
  expect choice(fresh_load(0), 4.9, 12) == (true, false)
  expect choice(fresh_load(0), 5, 12.1) == (false, true)
  expect choice(fresh_load(0), 5, 13.1) == (true, true)
}

test "the vent and the scrubber start just past whichever targets were set" {
  targets = Targets { oxygen: 10, carbon_dioxide: 3 }
  expect choice(fresh_load(0), 10, 3, targets) == (false, false)
  expect choice(fresh_load(0), 9.999999, 3, targets) == (true, false)
  expect choice(fresh_load(0), 10, 3.000001, targets) == (false, true)
  expect choice(fresh_load(0), 10, 4, targets) == (false, true)
  expect choice(fresh_load(0), 10, 4.000001, targets) == (true, true)
}

table Threshold  | freezing_limit: FreezingLimit | target: TargetTemperature | edge: Ambient {
  defaults       | -1.5                          | 0                         | 1
  mild_target    | -1.5                          | 3.25                      | 4.25
  coldest_target | -1.5                          | -1.5                      | 1
  sweet_fruit    | -4                            | -2                        | -1
  tart_fruit     | 0                             | 1                         | 2.5
}

test "a load is warm only when it's over 1 °C above its target and 2.5 °C above freezing" {
  threshold = each(Threshold.all)
  targets = Targets { temperature: threshold.target }
  var climate = fresh_load(threshold.edge)
  climate.load.freezing_limit = threshold.freezing_limit
  expect choice(climate, 4, 12.5, targets) == (true, true)

  climate.fruit += 0.000001
  expect choice(climate, 4, 12.5, targets) == (false, false)
}

// The fruit's temperature after a minute of holding the default gas targets, when both are unmet.
fn fruit_after_holding(climate: Climate, targets: Targets) -> FruitTemperature {
  stale = Climate { ..climate, air: Air { oxygen: 4, carbon_dioxide: 12.5 } }
  stale.after_minute(run(stale, targets, Treatment { vents: true, scrubs: true })).fruit
}

test "a load gets its gas targets in a minute that leaves it at its warm limit, and no warmer" {
  var climate = fresh_load(0.5, ambient: each(-20, 50))
  climate.load.warm_limit = fruit_after_holding(climate, Targets {})
  expect choice(climate, 4, 12.5) == (true, true)

  climate.load.warm_limit -= 0.000001
  expect choice(climate, 4, 12.5) == (false, false)
  expect choice(climate, 2.9, 15.1) == (true, true)
}

test "above its warm limit, a load gets its gas targets only within 0.01 °C of its target" {
  // The supply air is at the freezing limit whichever of these targets is set.
  var climate = fresh_load(0, ambient: 50)
  climate.load.warm_limit = 0
  edge = fruit_after_holding(climate, Targets {}) - 0.01
  expect choice(climate, 4, 12.5, Targets { temperature: edge }) == (true, true)
  expect choice(climate, 4, 12.5, Targets { temperature: edge - 0.000001 }) == (false, false)
}

// A tonne that's kept between -1 and 0 °C, in the coldest yard.
fn chilled_tonne(fruit: FruitTemperature) -> Climate {
  load = Load { kilograms: 1_000, freezing_limit: -1, warm_limit: 0 }
  Climate { load, ambient: -20, fruit, air: outside_air }
}

test "a load is vented in a minute that leaves it at its freezing limit, and no colder" {
  var climate = chilled_tonne(-0.9)
  climate.load.freezing_limit = fruit_after_holding(climate, Targets {})
  expect choice(climate, 4, 12.5) == (true, true)

  climate.load.freezing_limit += 0.000001
  expect choice(climate, 4, 12.5) == (false, true)
  expect choice(climate, 3, 16) == (false, true)
  expect choice(climate, 2.999999, 12) == (true, false)
  expect choice(climate, 3, 16.000001) == (true, true)
}

test "below its freezing limit, a load is vented only within 0.01 °C of its target" {
  // The supply air is at the warm limit whichever of these targets is set.
  climate = chilled_tonne(-1)
  edge = fruit_after_holding(climate, Targets {}) + 0.01
  expect edge - 0.01 < -1 < edge
  expect choice(climate, 4, 12.5, Targets { temperature: edge }) == (true, true)
  expect choice(climate, 4, 12.5, Targets { temperature: edge + 0.000001 }) == (false, true)
}

test "a frozen load goes without the vent only in a yard that's colder than its limit" {
  var climate = chilled_tonne(-3)
  climate.ambient = -1
  expect choice(climate, 4, 12.5) == (true, true)

  climate.ambient -= 0.000001
  expect choice(climate, 4, 12.5) == (false, true)
}

// By hand: in a minute the vent takes 0.08 °C from an empty container, and the scrubber adds 0.03.
test "a load that the vent would freeze isn't scrubbed if it would be too warm without the vent" {
  var climate = chilled_tonne(0.03)
  climate.load = Load { kilograms: 1, freezing_limit: 0, warm_limit: 0 }
  expect fruit_after_holding(climate, Targets {}) < -0.01
  expect choice(climate, 4, 12.5) == (false, false)

  climate.fruit = 0
  expect choice(climate, 4, 12.5) == (false, true)
}

test "a load that the vent can clear is aired though that leaves it above its warm limit" {
  var climate = fresh_load(each(0.5, 0.9, 6), ambient: 50)
  climate.load.warm_limit = 0.5
  climate.air = Air { oxygen: 4, carbon_dioxide: 12.5 }
  activity = air_out(climate, Targets {})
  expect activity.vents() and climate.after_minute(activity).fruit > 0.5
}

// A full load that breathes much faster than the vent can clear, in the hottest yard.
fn fast_breather(fruit: FruitTemperature) -> Climate {
  load = Load { kilograms: 28_000, warm_limit: 30 }
  Climate { load, ambient: 50, fruit, air: Air { oxygen: 19, carbon_dioxide: 2 } }
}

fn fruit_after_airing(climate: Climate, targets: Targets) -> FruitTemperature {
  climate.after_minute(run(climate, targets, Treatment { vents: true, scrubs: false })).fruit
}

test "a fast breather is aired in a minute that leaves it at its warm limit, and no warmer" {
  targets = Targets { temperature: 28.5 }
  var climate = fast_breather(29)
  climate.load.warm_limit = fruit_after_airing(climate, targets)
  expect air_out(climate, targets).vents()

  climate.load.warm_limit -= 0.000001
  expect not air_out(climate, targets).vents()

  // It still gets the air that it needs.
  climate.load.warm_limit = 28.5
  climate.air = Air { oxygen: 2.9, carbon_dioxide: 15.1 }
  expect air_out(climate, targets).vents() and air_out(climate, targets).scrubs()
}

test "above its warm limit, a fast breather is aired only within 0.01 °C of its target" {
  // The unit runs flat out whichever of these targets is set.
  var climate = fast_breather(29)
  climate.load.warm_limit = 29
  edge = fruit_after_airing(climate, Targets { temperature: 29 }) - 0.01
  expect air_out(climate, Targets { temperature: edge }).vents()
  expect not air_out(climate, Targets { temperature: edge - 0.000001 }).vents()
}

test "a warm load goes without fresh air for as long as that's safe" {
  expect choice(fresh_load(15), 3, 15) == (false, false)
  expect choice(fresh_load(15), 2.9, 15) == (true, false)
  expect choice(fresh_load(15), 3, 15.1) == (false, true)
}

test "a colder yard gets a warm load no more fresh air, and no scrubbing" {
  warm = fresh_load(15, ambient: each(-20, 5, 14.999999, 15))
  expect choice(warm, 4.9, each(12, 15)) == (false, false)
  expect choice(warm, 2.9, 12) == (true, false)
}

test "a frozen load is heated, by supply air at its warm limit and no warmer" {
  frozen = fresh_load(-10, ambient: -20)
  activity = hold_targets(frozen, Targets {})
  expect activity is :running(supply, _) and supply == 5
  expect frozen.after_minute(activity).fruit > -10
}

test "a hot load gets supply air at its freezing limit, and no colder" {
  expect hold_targets(fresh_load(50), Targets {}) is :running(supply, _) and supply == -1.5
}

test "within ten days a load settles at its targets, and it stays there" {
  var climate = fresh_load(each(-1, 25), ambient: each(-15, 10, 35))
  for minute in 0..12 * 24 * 60 {
    climate = climate.after_minute(hold_targets(climate, Targets {}))
    if minute < 10 * 24 * 60 { continue }
    expect climate.fruit.abs() < 0.1
    expect 4.9 < climate.air.oxygen < 6 and climate.air.carbon_dioxide < 12.1
  }
}

// Returns each minute of a warm load's eleventh day.
fn settled_day(targets: Targets, ambient: Ambient) -> List<Climate> {
  var climate = fresh_load(15, ambient), day = List<Climate>()
  for minute in 0..11 * 24 * 60 {
    climate = climate.after_minute(hold_targets(climate, targets))
    if minute >= 10 * 24 * 60 { day.push(climate) }
  }

  day
}

test "a load settles at targets other than the defaults" {
  targets = each(
    Targets { temperature: 2, oxygen: 3, carbon_dioxide: 15 },
    Targets { temperature: 1, oxygen: 10, carbon_dioxide: 3 },
    Targets { temperature: 4, oxygen: 15, carbon_dioxide: 5 },
  )
  day = settled_day(targets, ambient: each(-15, 35))
  for climate in day {
    expect (climate.fruit - targets.temperature).abs() < 0.1
    expect targets.oxygen - 0.1 < climate.air.oxygen < targets.oxygen + 1
    expect climate.air.carbon_dioxide < targets.carbon_dioxide + 0.1
  }

  // It isn't scrubbed further than was asked.
  expect day.any(climate => climate.air.carbon_dioxide > targets.carbon_dioxide - 0.1)
}

test "a carbon dioxide target that's beyond the scrubber is held to within a point" {
  day = settled_day(Targets { temperature: 4, carbon_dioxide: 0.5 }, ambient: 25)
  expect day.all(climate => 1.4 < climate.air.carbon_dioxide < 1.51)
}

test "fresh air in the hottest yard costs cooling, but no more than a degree" {
  day = settled_day(Targets { oxygen: 20, carbon_dioxide: 0.5 }, ambient: 50)
  expect day.all(climate => 0.5 < climate.fruit < 1 and climate.air.oxygen > 19.9)
}

import ./air { Air, Gas, outside_air }
import ./cherries { FruitTemperature, Load }
import ./units { Ambient }

fn fresh_load(fruit: FruitTemperature, ambient: Ambient = 25) -> Climate {
  Climate { load: Load { kilograms: 20_000 }, ambient, fruit, air: outside_air }
}

// Returns whether the controller vents, and whether it scrubs.
fn choice(climate: Climate, oxygen: Gas, carbon_dioxide: Gas) -> (Bool, Bool) {
  activity = hold_targets(Climate { ..climate, air: Air { oxygen, carbon_dioxide } }, Targets {})
  (activity.vents(), activity.scrubs())
}

test "a cold load is vented for oxygen, and scrubbed for carbon dioxide" {
  expect choice(fresh_load(0), 5, 12) == (false, false)
  expect choice(fresh_load(0), 4.9, 12) == (true, false)
  expect choice(fresh_load(0), 5, 12.1) == (false, true)
  expect choice(fresh_load(0), 5, 13.1) == (true, true)
}

test "a warm load goes without fresh air for as long as that's safe" {
  expect choice(fresh_load(15), 3, 15) == (false, false)
  expect choice(fresh_load(15), 2.9, 15) == (true, false)
  expect choice(fresh_load(15), 3, 15.1) == (false, true)
}

test "a warm load gets its fresh air if the yard is colder" {
  expect choice(fresh_load(15, ambient: 5), 4.9, 12) == (true, false)
}

test "a hot load gets supply air at its freezing limit, and no colder" {
  expect hold_targets(fresh_load(50), Targets {}) is :running(supply, _) and supply == -1.5
}

test "within ten days a load settles at its targets, and it stays there" {
  var climate = fresh_load(each(-1, 25), ambient: each(-15, 10, 35))
  for minute in 0..12 * 24 * 60 {
    climate = climate.after_minute(hold_targets(climate, Targets {}))
    if minute < 10 * 24 * 60 { continue }
    expect climate.fruit.abs() < 0.1
    expect 4.9 < climate.air.oxygen < 6 and climate.air.carbon_dioxide < 12.1
  }
}

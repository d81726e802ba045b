import ./air { outside_air }

const untreated: Treatment = Treatment { vents: false, scrubs: false }
const stale: Air = Air { oxygen: 5, carbon_dioxide: 12 }

fn twenty_tonnes(fruit: FruitTemperature, inside: Air) -> Climate {
  Climate { load: Load { kilograms: 20_000 }, ambient: 20, fruit, air: inside }
}

// By hand: 25 mL/kg/h is 8.33 L a minute, which is 0.0177% of 47,000 L. It releases 175 kJ, which
// warms 75.5 MJ/K by 0.00232 degrees.
test "a minute's breathing uses oxygen, and gives off carbon dioxide and heat" {
  after = twenty_tonnes(20, outside_air).after_minute(:sealed)
  expect 0.0176 < outside_air.oxygen - after.air.oxygen < 0.0178
  expect 0.0176 < after.air.carbon_dioxide - outside_air.carbon_dioxide < 0.0178
  expect 20.00231 < after.fruit < 20.00233
}

test "venting freshens the air, and scrubbing only removes carbon dioxide, but both add heat" {
  before = twenty_tonnes(0, stale)
  plain = before.after_minute(:running(0, untreated))
  vented = before.after_minute(:running(0, Treatment { vents: true, scrubs: false }))
  scrubbed = before.after_minute(:running(0, Treatment { vents: false, scrubs: true }))
  expect vented.air.oxygen > 5.8 and vented.air.carbon_dioxide < 11.4
  expect scrubbed.air.oxygen == plain.air.oxygen and scrubbed.air.carbon_dioxide < 11.98
  expect vented.fruit > scrubbed.fruit > plain.fruit
}

test "colder supply air cools faster, until the unit runs flat out" {
  before = twenty_tonnes(20, outside_air)
  gentle = before.after_minute(:running(17, untreated))
  hard = before.after_minute(:running(10, untreated))
  expect hard.fruit < gentle.fruit < 20
  expect before.after_minute(:running(-4, untreated)) == hard
}

test "any minute leaves a valid climate" (climate: Climate, activity: Activity) {
  expect (climate.after_minute(activity).fruit - climate.fruit).abs() < 3
}

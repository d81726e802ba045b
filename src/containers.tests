fn Container.wait(edit self, minutes: Size) {
  for _ in 0..minutes { self = @after_minute() }
}

// A cold load that has reached its gas targets.
fn settled() -> Container {
  var container = Container(Load { kilograms: 20_000 }, 0)
  container.wait(7 * 24 * 60)
  container
}

test "the door opens at once on fresh air" {
  var container = Container(Load { kilograms: 20_000 }, 0)
  container.ask_to_open()
  expect container.door is :open
}

test "the door opens in the first minute that the air is fit" {
  var container = settled()
  container.ask_to_open()
  for _ in 0..90 {
    inside = container.climate.air
    expect (container.door is :open) == (inside.oxygen >= 19.5 and inside.carbon_dioxide <= 0.5)
    container.wait(1)
  }

  expect container.door is :open
}

test "an unplugged container can't air out until it's plugged in" {
  var container = settled()
  container.is_plugged_in = false
  container.ask_to_open()
  container.wait(600)
  expect container.door is :airing

  container.is_plugged_in = true
  container.wait(90)
  expect container.door is :open
}

test "a hot load outbreathes the vent, so its door waits for it to cool" {
  var container = Container(Load { kilograms: 28_000 }, 30)
  container.wait(60)
  container.ask_to_open()
  container.wait(600)
  expect container.door is :airing

  container.wait(3 * 24 * 60)
  expect container.door is :open
}

test "closing withdraws a request to open" {
  var container = settled()
  container.ask_to_open()
  container.close()
  container.wait(600)
  expect container.door is :locked and container.climate.air.oxygen < 6
}

test "without power only leaks freshen the air, which is enough if the fruit is too cold to breathe" {
  var container = Container(Load { kilograms: 20_000 }, -20)
  container.climate.ambient = -20
  container.climate.air = Air { oxygen: 20.4, carbon_dioxide: 0.51 }
  container.is_plugged_in = false
  container.ask_to_open()
  container.wait(60)
  expect container.door is :airing

  container.wait(600)
  expect container.door is :open
}

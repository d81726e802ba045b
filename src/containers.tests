fn Container.wait(edit self, minutes: Size) {
  for _ in 0..minutes { self = @after_minute() }
}

// A cold load that has reached its gas targets.
fn settled() -> Container {
  var container = Container(Load { kilograms: 20_000 }, 0)
  container.wait(7 * 24 * 60)
  container
}

// Any load that LOAD accepts.
data Shipment { load: Load, fruit: Ambient, ambient: Ambient, targets: Targets }
  where load.freezing_limit <= targets.temperature <= load.warm_limit

fn Shipment.loaded(self) -> Container {
  Container {
    climate: Climate { load: @load, ambient: @ambient, fruit: @fruit, air: outside_air },
    targets: @targets,
  }
}

// Only a heavy, hot load can give off more heat than the unit removes, so each shipment is tried as
// one of those too.
fn Shipment.at_field_heat(self) -> Shipment {
  Shipment { ..self, load: Load { ..@load, kilograms: 28_000 }, fruit: 40 }
}

const fortnight = 14 * 24 * 60

// By hand: supply air at 0 °C holds the fruit under 3 °C, against 4.8 kW in the hottest yard.
test "a load with power is cooled within a fortnight, whatever its yard and its targets" (
  shipment: Shipment,
) {
  var container = each(shipment, shipment.at_field_heat()).loaded()
  container.wait(fortnight)
  expect container.climate.fruit < max(shipment.targets.temperature + 1.1, 3)
}

// Any load that's kept between its freezing limit and 5 °C, in a yard of up to 40 °C.
data ChilledShipment { shipment: Shipment }
  where shipment.targets.temperature <= 5 and shipment.ambient <= 40

// By hand: 28 t in fresh air, with the scrubber on, gains under 3.8 kW in such a yard. Supply air
// that's 2.5 °C colder than the fruit removes 4 kW, so there's cooling to spare.
test "a chilled load gets its gas targets, however cold its target" (chilled: ChilledShipment) {
  var container = chilled.shipment.loaded()

  // Each is also tried at its coldest target in the hottest yard, which is the hardest case.
  if each(false, true) {
    container.targets.temperature = container.climate.load.freezing_limit
    container.climate.ambient = 40
  }

  container.climate.fruit = container.targets.temperature
  container.climate.load.warm_limit = 30  // This keeps the warm limit from costing it any air.

  for _ in 0..fortnight {
    container.wait(1)
    expect container.climate.air.oxygen > container.targets.oxygen - 0.1
    expect container.climate.air.carbon_dioxide < container.targets.carbon_dioxide + 1.1
  }
}

test "a load that asks for fresh air in a hot yard is never above its tight warm limit" {
  var container = Container(Load { kilograms: 28_000, warm_limit: 0.5 }, 0)
  container.set(Settings { ambient: 35, oxygen: 20, carbon_dioxide: 0.5 })
  for _ in 0..fortnight {
    container.wait(1)
    expect container.climate.fruit <= 0.5
  }
}

test "the door opens at once on fresh air" {
  var container = Container(Load { kilograms: 20_000 }, 0)
  container.ask_to_open()
  expect container.door is :open
}

test "the door opens in the first minute that the air is fit" {
  var container = settled()
  container.ask_to_open()
  for _ in 0..90 {
    inside = container.climate.air
    expect (container.door is :open) == (inside.oxygen >= 19.5 and inside.carbon_dioxide <= 0.5)
    container.wait(1)
  }

  expect container.door is :open
}

test "an unplugged container can't air out until it's plugged in" {
  var container = settled()
  container.is_plugged_in = false
  container.ask_to_open()
  container.wait(600)
  expect container.door is :airing

  container.is_plugged_in = true
  container.wait(90)
  expect container.door is :open
}

test "a hot load outbreathes the vent, so its door waits for it to cool" {
  var container = Container(Load { kilograms: 28_000 }, 30)
  container.wait(60)
  container.ask_to_open()
  container.wait(600)
  expect container.door is :airing

  container.wait(3 * 24 * 60)
  expect container.door is :open
}

// A load that's held above 19 °C may breathe too fast ever to be aired, so it only has to be
// cooled.
test "a load with power that's asked to open is cooled until it can be aired, and then opens" (
  shipment: Shipment,
  minutes_shut: u8,
) {
  var container = each(shipment, shipment.at_field_heat()).loaded()
  container.wait(minutes_shut)
  container.ask_to_open()
  container.wait(fortnight)
  target = shipment.targets.temperature
  expect container.door is :open or (target > 19 and container.climate.fruit < target + 1.1)
}

// By hand: the vent carries off 11.5 L a minute, and 28 t makes a tenth more than that at 20.7 °C.
test "a hot load's vent waits until the fruit is cool enough for it to work" {
  var container = Container(Load { kilograms: 28_000 }, 22)
  container.wait(60)
  container.ask_to_open()
  while container.climate.fruit > 20.8 {
    expect not container.activity().vents()
    container.wait(1)
  }

  container.wait(60)
  expect container.activity().vents()
  container.wait(6 * 60)
  expect container.door is :open
}

test "closing withdraws a request to open" {
  var container = settled()
  container.ask_to_open()
  container.close()
  container.wait(600)
  expect container.door is :locked and container.climate.air.oxygen < 6
}

test "without power only leaks freshen the air, which is enough if the fruit is too cold to breathe" {
  var container = Container(Load { kilograms: 20_000 }, -20)
  container.climate.ambient = -20
  container.climate.air = Air { oxygen: 20.4, carbon_dioxide: 0.51 }
  container.is_plugged_in = false
  container.ask_to_open()
  container.wait(60)
  expect container.door is :airing

  container.wait(600)
  expect container.door is :open
}

// ## Gassing

// Each of these is just fit to breathe, or just unfit.
const fit_mix: Mix = Air { oxygen: 19.5, carbon_dioxide: 0.5 }

const unfit_mixes: List<Mix> = [
  Air { oxygen: 19.49, carbon_dioxide: 0.5 },
  Air { oxygen: 19.5, carbon_dioxide: 0.51 },
]

test "gassing a locked container changes nothing but its air" (shipment: Shipment, mix: Mix) {
  var before = shipment.loaded()
  before.is_plugged_in = each(false, true)
  var container = copy before
  container.gas(mix)
  expect container == Container { ..before, climate: Climate { ..before.climate, air: mix } }
}

test "an open container can be gassed only with a mix that's fit to breathe" {
  var container = Container(Load { kilograms: 20_000 }, 0)
  container.ask_to_open()
  for mix in unfit_mixes {
    expect container.gas(mix) fails :door_open
    expect container.door is :open and container.climate.air == outside_air
  }

  container.gas(fit_mix)
  expect container.door is :open and container.climate.air == fit_mix
}

test "an airing container can be gassed only with a mix that's fit to breathe, and then opens" {
  var container = settled()
  container.ask_to_open()
  before = copy container
  for mix in unfit_mixes {
    expect container.gas(mix) fails :door_open
    expect container.door is :airing and container == before
  }

  container.gas(fit_mix)
  expect container.door is :open and container.climate.air == fit_mix
}

import ./air { Air }
import ./cherries { Load }

fn loaded() -> Container { Container(Load { kilograms: 20_000 }, 0) }

fn Watch.active(self) -> List<Alarm> { Alarm.all.filter(alarm => @record.is_active(alarm)) }

fn alarms_at_first_check(container: Container) -> List<Alarm> {
  var watch = Watch()
  watch.check(container, 1)
  watch.active()
}

fn alarms_for_fruit(fruit: Celsius) -> List<Alarm> {
  alarms_at_first_check(Container(Load { kilograms: 20_000 }, fruit))
}

test "fruit has to be over 0.01 °C past a limit, by its unrounded reading" {
  expect alarms_for_fruit(5.01) == [] and alarms_for_fruit(5.010001) == [:too_warm]
  expect alarms_for_fruit(-1.51) == [] and alarms_for_fruit(-1.510001) == [:too_cold]
}

// No load is sure to reach such exact air, so this goes around the container.
fn alarms_for_air(air: Air) -> List<Alarm> {
  climate = Climate { ..loaded().climate, air }
  Alarm.all.filter(alarm => Watch().find(alarm, climate) is :holds(_))
}

test "air has to be past a limit, by its unrounded reading" {
  expect alarms_for_air(Air { oxygen: 2, carbon_dioxide: 18 }) == []
  expect alarms_for_air(Air { oxygen: 1.999999, carbon_dioxide: 18 }) == [:low_o2]
  expect alarms_for_air(Air { oxygen: 2, carbon_dioxide: 18.000001 }) == [:high_co2]
}

test "a door's time starts again once it has been aired and opens" {
  var container = loaded(), watch = Watch()
  for _ in 0..600 { container = container.after_minute() }
  container.ask_to_open()

  // Without power, it goes on waiting.
  container.is_plugged_in = false
  var now = 0, open_checks = 0
  while not watch.record.is_active(:door_open) {
    now += 1
    if now == 200 { container.is_plugged_in = true }
    container = container.after_minute()
    watch.check(container, now)
    if container.door is :open { open_checks += 1 }
    expect watch.record.is_active(:door_waiting) == (now > 180 and container.door is :airing)
  }

  expect open_checks == 31
}

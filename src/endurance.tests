import ./cherries { Load }
import ./containers { Settings }
import ./units { Ambient }

// Twenty tonnes that have been plugged in for some days.
fn loaded(fruit: Ambient, settings: Settings = Settings {}, days: Size = 0) -> Container {
  var container = Container(Load { kilograms: 20_000 }, fruit)
  container.set(settings)
  for _ in 0..days * 24 * 60 { container = container.after_minute() }
  container
}

test "a load that's too warm already has no time" {
  expect estimate(loaded(5.01)) == Estimate { minutes: 0, hazard: :too_warm }
}

test "warmer fruit, a hotter yard and staler air each leave less time" {
  usual = estimate(loaded(0)).minutes
  expect 48 * 60 < usual < 96 * 60
  expect estimate(loaded(2)).minutes < usual
  expect estimate(loaded(0, Settings { ambient: 35 })).minutes < usual
  expect estimate(loaded(0, days: 7)).minutes < usual
}

test "the estimate names what would harm the load first" {
  expect estimate(loaded(0)).hazard == :too_warm
  expect estimate(loaded(0, Settings { ambient: -20 })).hazard == :too_cold
  expect estimate(loaded(0, days: 7)).hazard == :low_o2
  expect estimate(loaded(0, Settings { ambient: 0 })).hazard == :high_co2
}

test "a small load in a cool yard outlasts the horizon" {
  var container = Container(Load { kilograms: 500 }, 0)
  container.set(Settings { ambient: 2 })
  expect estimate(container) == Estimate { minutes: 10_080, hazard: none }
}

// ## Forecasts

// Leaves a container unplugged, and returns the minutes at which its forecast is under two hours.
fn warnings_for(first: Container, minutes: Size) -> List<Int> {
  var container = first.unplugged(), earlier: Estimate? = none, warnings = List<Int>()
  for minute in 1..=minutes {
    container = container.after_minute()
    latest = forecast(container, earlier)
    expect min(latest.minutes, 120) == min(look_ahead(container, 120).minutes, 120)
    if latest.minutes < 120 { warnings.push(minute) }
    earlier = latest
  }

  warnings
}

test "a forecast warns of harm from two hours before it comes" {
  container = loaded(4, Settings { ambient: 28 })
  expect estimate(container).minutes == 724
  warnings = warnings_for(container, 800)
  expect warnings.first() == 605 and warnings.size == 196
}

test "a forecast follows a load that cools from too warm to too cold" {
  var container = Container(Load { kilograms: 2_000 }, 6)
  container.set(Settings { ambient: -20 })
  warnings = warnings_for(container, 1_500)
  expect warnings.first() == 1 and not warnings.has(600) and warnings.last() == 1_500
}

test "a forecast that's counted down warns just when a fresh look would" (container: Container) {
  _ = warnings_for(container, 400)
}

import ./cherries { Load }
import ./containers { Settings }
import ./units { Ambient }

// Twenty tonnes that have been plugged in for some days.
fn loaded(fruit: Ambient, settings: Settings = Settings {}, days: Size = 0) -> Container {
  var container = Container(Load { kilograms: 20_000 }, fruit)
  container.set(settings)
  for _ in 0..days * 24 * 60 { container = container.after_minute() }
  container
}

test "a load that's too warm already has no time" {
  expect estimate(loaded(5.01)) == Estimate { minutes: 0, hazard: :too_warm }
}

test "warmer fruit, a hotter yard and staler air each leave less time" {
  usual = estimate(loaded(0)).minutes
  expect 48 * 60 < usual < 96 * 60
  expect estimate(loaded(2)).minutes < usual
  expect estimate(loaded(0, Settings { ambient: 35 })).minutes < usual
  expect estimate(loaded(0, days: 7)).minutes < usual
}

test "the estimate names what would harm the load first" {
  expect estimate(loaded(0)).hazard == :too_warm
  expect estimate(loaded(0, Settings { ambient: -20 })).hazard == :too_cold
  expect estimate(loaded(0, days: 7)).hazard == :low_o2
  expect estimate(loaded(0, Settings { ambient: 0 })).hazard == :high_co2
}

test "a small load in a cool yard outlasts the horizon" {
  var container = Container(Load { kilograms: 500 }, 0)
  container.set(Settings { ambient: 2 })
  expect estimate(container) == Estimate { minutes: 10_080, hazard: none }
}

// ## Looking out for harm

// Leaves a container unplugged, and returns the minutes at which the lookout sees harm coming.
fn Lookout.warnings(edit self, edit container: Container, minutes: Size) -> List<Int> {
  var warnings = List<Int>()
  for minute in 1..=minutes {
    container = container.unplugged().after_minute()
    sees_harm = @sees_harm_coming(container)
    expect sees_harm == (estimate(container).minutes < 120)
    if sees_harm { warnings.push(minute) }
  }

  warnings
}

test "a lookout sees harm from two hours before it comes" {
  var container = loaded(4, Settings { ambient: 28 }), lookout = Lookout(container)
  expect estimate(container).minutes == 724
  warnings = lookout.warnings(edit container, 800)
  expect warnings.first() == 605 and warnings.size == 196
}

test "a lookout follows a load that cools from too warm to too cold" {
  var container = Container(Load { kilograms: 2_000 }, 6), lookout = Lookout(container)
  container.set(Settings { ambient: -20 })
  warnings = lookout.warnings(edit container, 1_500)
  expect warnings.first() == 1 and not warnings.has(600) and warnings.last() == 1_500
}

test "a lookout notices a command at the next minute" {
  var container = loaded(4.9, Settings { ambient: -10 }), lookout = Lookout(container)
  expect lookout.warnings(edit container, 2) == []
  container.set(Settings { ambient: 50 })
  expect lookout.warnings(edit container, 2) == [1, 2]
  container.set(Settings { ambient: -10 })
  expect lookout.warnings(edit container, 2) == []
}

test "a lookout agrees with the estimate, whatever it saw before" (containers: [Container; 2]) {
  var lookout = Lookout(containers[0])
  for first in containers {
    var container = first
    _ = lookout.warnings(edit container, 3)
  }
}

// Checks a running trip for alarms, at the end of each minute.
must not panic

import bytes { Bytes }
import json { Json }
import ./alarms { Alarm, Finding, Record, Summary }
import ./containers { Container, Door }
import ./endurance { Estimate }
import ./physics { Climate }
import ./units { Celsius, Reading }

// Fruit that's held at one of its limits wavers a little, which is no cause for alarm.
const temperature_slack: Celsius = 0.01

// For how many checks in a row a door may be open, or airing, without an alarm.
const max_open_checks = 30
const max_airing_checks = 180

pub type Watch {
  pub readonly record: Record = Record {},
  door: Door = :locked,   // What the latest check saw.
  door_checks: Size = 0,  // How many checks in a row have seen that.

  // This is kept only while the container is unplugged, and no command has changed it. It's
  // saved, so a release that changes the physics has to drop it.
  forecast: Estimate? = none,
}

pub Watch is Json, Bytes

pub fn Watch.new() -> Watch { Watch {} }

pub fn Watch.check(edit self, container: Container, now: Size) {
  require @door_checks < now, @record.counts_are_under(now)

  claim if (old self).foresees(container) { @has_checked(old self, container, now) }
  claim if (old self).foresees(container) { @foresees(container.after_minute()) }
  claim if (old @record).is_no_later_than(now) {
    @record.is_no_later_than(now) and @record.keeps_all_of(old @record)
  }

  @door_checks = if container.door == @door { @door_checks + 1 } else { 1 }
  @door = container.door
  @forecast = if container.is_plugged_in { none } else { endurance.forecast(container, @forecast) }
  @record = @record.after_check(now, alarm => @find(alarm, container.climate))
}

pub fn Watch.acknowledge(edit self, upto: Size) { @record = @record.acknowledged(upto) }

// A command may change what's to come for the container.
pub fn Watch.drop_forecast(edit self) { @forecast = none }

fn Watch.find(self, alarm: Alarm, climate: Climate) -> Finding {
  Climate { load, fruit, air, .. } = climate
  match alarm {
    :too_warm if fruit > load.warm_limit + temperature_slack => :holds(Reading.units(fruit.units))
    :too_cold if fruit < load.freezing_limit - temperature_slack =>
      :holds(Reading.units(fruit.units))
    :low_o2 if air.oxygen < endurance.min_safe_oxygen => :holds(Reading.units(air.oxygen.units))
    :high_co2 if air.carbon_dioxide > endurance.max_safe_carbon_dioxide =>
      :holds(Reading.units(air.carbon_dioxide.units))
    :needs_power if @forecast is some(ahead) and ahead.minutes < endurance.warning_minutes =>
      :holds(none)
    :door_open if @door is :open and @door_checks > max_open_checks => :holds(none)
    :door_waiting if @door is :airing and @door_checks > max_airing_checks => :holds(none)
    else => :clear
  }
}

// ## What the claims mean

// Whether the forecast, if there is one, can be trusted by a check that sees this container.
pub spec fn Watch.foresees(self, container: Container) -> Bool {
  endurance.carries_over(@forecast, container)
}

// Whether one check, of this container, is all that has happened since `earlier`.
pub spec fn Watch.has_checked(self, earlier: Watch, container: Container, now: Int) -> Bool {
  @door == container.door
    and @door_checks == earlier.checks_that_saw(container.door) + 1
    and @record.checked == earlier.record.checked + 1
    and @record.acked == earlier.record.acked
    and every alarm: Alarm {
      (before, after) = (earlier.record.summary(alarm), @record.summary(alarm))
      if earlier.would_raise(alarm, container) {
        after is some(summary)
          and counts_check(summary, before, now)
          and summary.worst?.units == worst_units(alarm, before?.worst, container.climate)
      } else {
        alarms.is_inactive_copy(after, before)
      }
    }
}

// How many of the latest checks in a row saw the door like this.
spec fn Watch.checks_that_saw(self, door: Door) -> Int {
  if @door == door { @door_checks } else { 0 }
}

spec fn Watch.would_raise(self, alarm: Alarm, container: Container) -> Bool {
  climate = container.climate
  match alarm {
    :too_warm => climate.fruit > climate.load.warm_limit + 0.01
    :too_cold => climate.fruit < climate.load.freezing_limit - 0.01
    :low_o2 => climate.air.oxygen < 2
    :high_co2 => climate.air.carbon_dioxide > 18
    :needs_power => not container.is_plugged_in and endurance.is_harmed_within_two_hours(container)
    :door_open => container.door is :open and @checks_that_saw(:open) >= 30
    :door_waiting => container.door is :airing and @checks_that_saw(:airing) >= 180
  }
}

spec fn counts_check(summary: Summary, before: Summary?, now: Int) -> Bool {
  summary.is_active
    and summary.first == (before?.first else now)
    and summary.last == now
    and summary.minutes == (before?.minutes else 0) + 1
}

spec fn worst_units(alarm: Alarm, before: Reading?, climate: Climate) -> Int? {
  (fruit, oxygen) = (climate.fruit.units, climate.air.oxygen.units)
  carbon_dioxide = climate.air.carbon_dioxide.units
  match alarm {
    :too_warm => max(fruit, before?.units else fruit)
    :too_cold => min(fruit, before?.units else fruit)
    :low_o2 => min(oxygen, before?.units else oxygen)
    :high_co2 => max(carbon_dioxide, before?.units else carbon_dioxide)
    :needs_power | :door_open | :door_waiting => none
  }
}

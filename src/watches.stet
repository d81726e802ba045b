// Checks a running trip for alarms, at the end of each minute.
must only panic explicitly

import bytes { Bytes }
import json { Json }
import ./alarms { Alarm, Finding, Record }
import ./containers { Container, Door }
import ./endurance { Estimate }
import ./physics { Climate }
import ./units { Celsius, Reading }

// Fruit that's held at one of its limits wavers a little, which is no cause for alarm.
const temperature_slack: Celsius = 0.01

// For how many checks in a row a door may be open, or airing, without an alarm.
const max_open_checks = 30
const max_airing_checks = 180

pub type Watch {
  pub readonly record: Record = Record {},
  door: Door = :locked,   // What the latest check saw.
  door_checks: Size = 0,  // How many checks in a row have seen that.

  // This is kept only while the container is unplugged, and no command has changed it.
  forecast: Estimate? = none,
}

pub Watch is Json, Bytes

pub fn Watch.new() -> Watch { Watch {} }

pub fn Watch.check(edit self, container: Container, now: Size) {
  @door_checks = if container.door == @door { @door_checks + 1 } else { 1 }
  @door = container.door
  @forecast = if container.is_plugged_in { none } else { endurance.forecast(container, @forecast) }
  @record = @record.after_check(now, alarm => @find(alarm, container.climate))
}

pub fn Watch.acknowledge(edit self, upto: Size) { @record = @record.acknowledged(upto) }

// A command may change what's to come for the container.
pub fn Watch.drop_forecast(edit self) { @forecast = none }

fn Watch.find(self, alarm: Alarm, climate: Climate) -> Finding {
  Climate { load, fruit, air, .. } = climate
  match alarm {
    :too_warm if fruit > load.warm_limit + temperature_slack => :holds(Reading.units(fruit.units))
    :too_cold if fruit < load.freezing_limit - temperature_slack =>
      :holds(Reading.units(fruit.units))
    :low_o2 if air.oxygen < endurance.min_safe_oxygen => :holds(Reading.units(air.oxygen.units))
    :high_co2 if air.carbon_dioxide > endurance.max_safe_carbon_dioxide =>
      :holds(Reading.units(air.carbon_dioxide.units))
    :needs_power if @forecast is some(ahead) and ahead.minutes < endurance.warning_minutes =>
      :holds(none)
    :door_open if @door is :open and @door_checks > max_open_checks => :holds(none)
    :door_waiting if @door is :airing and @door_checks > max_airing_checks => :holds(none)
    else => :clear
  }
}

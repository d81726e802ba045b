// One loaded container.
must not panic

import bytes { Bytes }
import json { Json }
import ./air { outside_air }
import ./cherries { Load }
import ./controller { TargetCarbonDioxide, TargetOxygen, Targets, TargetTemperature }
import ./physics { Activity, Climate }
import ./rejection { Rejection }
import ./units { Ambient }

const default_ambient: Ambient = 20

pub type Container {
  pub readonly climate: Climate,
  pub readonly targets: Targets = Targets {},
  pub is_plugged_in: Bool = true,
}

pub Container is Json, Bytes

// What the yard software can set. Whatever is left out stays as it was.
pub data Settings {
  temperature: TargetTemperature? = none,
  oxygen: TargetOxygen? = none,
  carbon_dioxide: TargetCarbonDioxide? = none,
  ambient: Ambient? = none,
}

pub fn Container.new(load: Load, fruit: Ambient) -> Container {
  Container { climate: Climate { load, ambient: default_ambient, fruit, air: outside_air } }
}

// What the container is doing during the current minute.
pub fn Container.activity(self) -> Activity {
  // **Supply air** is never commanded below the fruit's freezing limit.
  claim if result is :running(supply, _) { supply >= @climate.load.freezing_limit }

  if @is_plugged_in { controller.hold_targets(@climate, @targets) } else { :sealed }
}

pub fn Container.after_minute(self) -> Container {
  Container { ..self, climate: @climate.after_minute(@activity()) }
}

pub fn Container.set(edit self, settings: Settings) {
  if settings.temperature is some(temperature) {
    load = @climate.load
    if not load.freezing_limit <= temperature <= load.warm_limit { fail Rejection.unsafe_target }
    @targets.temperature = temperature
  }

  if settings.oxygen is some(oxygen) { @targets.oxygen = oxygen }
  if settings.carbon_dioxide is some(carbon_dioxide) { @targets.carbon_dioxide = carbon_dioxide }
  if settings.ambient is some(ambient) { @climate.ambient = ambient }
}

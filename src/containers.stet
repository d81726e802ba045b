// One loaded container.
must not panic

import bytes { Bytes }
import json { Json }
import ./air { Air, Mix, outside_air }
import ./cherries { Load }
import ./controller { TargetCarbonDioxide, TargetOxygen, Targets, TargetTemperature }
import ./physics { Activity, Climate, Treatment }
import ./rejection { Rejection }
import ./units { Ambient }

const default_ambient: Ambient = 20

pub type Door =
  | locked
  | airing  // It has been asked to open, and stays locked until the air is fit to breathe.
  | open

pub type Container {
  pub readonly climate: Climate,
  pub readonly targets: Targets = Targets {},
  pub readonly door: Door = :locked,
  pub is_plugged_in: Bool = true,
}
  // **The door** is only ever open on air that's fit to breathe.
  claim if @door is :open {
    @climate.air.oxygen >= 19.5 and @climate.air.carbon_dioxide <= 0.5
  }

  // Nor is anyone kept waiting once the air is fit.
  claim if @door is :airing {
    @climate.air.oxygen < 19.5 or @climate.air.carbon_dioxide > 0.5
  }

pub Container is Json, Bytes

// What the yard software can set. Whatever is left out stays as it was.
pub data Settings {
  temperature: TargetTemperature? = none,
  oxygen: TargetOxygen? = none,
  carbon_dioxide: TargetCarbonDioxide? = none,
  ambient: Ambient? = none,
}

pub fn Container.new(load: Load, fruit: Ambient) -> Container {
  Container { climate: Climate { load, ambient: default_ambient, fruit, air: outside_air } }
}

// What the container is doing during the current minute.
pub fn Container.activity(self) -> Activity {
  // **Supply air** is never commanded below the fruit's freezing limit.
  claim if result is :running(supply, _) { supply >= @climate.load.freezing_limit }

  // Nor is it above the warm limit, however cold the load is.
  claim if result is :running(supply, _) { supply <= @climate.load.warm_limit }

  // The unit runs whenever it has power and the door is shut.
  claim (result is :running(_, _)) == (@is_plugged_in and @door is not :open)

  // The yard's air comes in by the door only once that's open.
  claim (result is :door_open) == (@door is :open)

  // Whatever the yard is like, a load that's cooled first gets just the air that it needs.
  claim if @door is not :open and @is_plugged_in and @is_cooled_first() {
    result.vents() == @needs_vent() and result.scrubs() == @needs_scrubber()
  }

  // Any other locked load with power is vented and scrubbed just as its gas targets call for,
  // except that it's vented only as it needs if they would freeze it.
  claim if @door is :locked and @is_plugged_in and not @is_cooled_first() {
    result is :running(_, treatment) and treatment == @treatment_short_of_freezing()
  }

  // Any other load that's airing with power is vented, and not scrubbed.
  claim if @door is :airing and @is_plugged_in and not @is_cooled_first() {
    result.vents() and not result.scrubs()
  }

  // So only fruit that's above 20 °C ever has to wait for the vent.
  claim if @door is :airing and @is_plugged_in and not result.vents() { @climate.fruit > 20 }

  match @door {
    :open => :door_open
    :locked | :airing if not @is_plugged_in => :sealed
    :locked => controller.hold_targets(@climate, @targets)
    :airing => controller.air_out(@climate, @targets)
  }
}

// These claims are only what other proofs build on. The promises to users are further down.
pub fn Container.after_minute(self) -> Container {
  // What happens to the load is what the status and the log say that the unit is doing.
  claim result.climate == @climate.after_minute(@activity())

  // For the yard's rules: time changes nothing that was loaded or set, never cuts or restores the
  // power, and neither makes a request to open nor lets one lapse.
  claim result.climate.load == @climate.load and result.climate.ambient == @climate.ambient
  claim result.targets == @targets and result.is_plugged_in == @is_plugged_in
  claim @door.may_become(result.door)

  // For endurance.plugging_in_is_in_time: the default limits are far enough apart for the unit to
  // hold any load within them, in any yard.
  claim if @is_held_within_default_limits() { result.is_held_within_default_limits() }

  climate = @climate.after_minute(@activity())
  Container {
    ..self,
    climate,
    door: if @door is :airing { door_on_request(climate.air) } else { @door },
  }
}

pub fn Container.unplugged(self) -> Container {
  // The estimate's claims call this too, so they wouldn't notice a slip in it.
  claim not result.is_plugged_in and result.climate == @climate and result.door == @door

  Container { ..self, is_plugged_in: false }
}

pub fn Container.plugged_in(self) -> Container { Container { ..self, is_plugged_in: true } }

pub fn Container.ask_to_open(edit self) { @door = door_on_request(@climate.air) }

// This also withdraws a request to open.
pub fn Container.close(edit self) { @door = :locked }

fn door_on_request(inside: Air) -> Door {
  if inside.is_breathable() { :open } else { :airing }
}

pub fn Container.gas(edit self, mix: Mix) {
  // No mix suffocates the load.
  claim if succeeds {
    @climate.air.oxygen >= 2 and @climate.air.carbon_dioxide <= 18
  }

  // Someone may be inside an open container, and one that's airing would vent the gas away.
  if @door is not :locked and not mix.is_breathable() { fail Rejection.door_open }

  @climate.air = mix
  if @door is :airing { @door = :open }
}

pub fn Container.set(edit self, settings: Settings) {
  if settings.temperature is some(temperature) {
    load = @climate.load
    if not load.freezing_limit <= temperature <= load.warm_limit { fail Rejection.unsafe_target }
    @targets.temperature = temperature
  }

  if settings.oxygen is some(oxygen) { @targets.oxygen = oxygen }
  if settings.carbon_dioxide is some(carbon_dioxide) { @targets.carbon_dioxide = carbon_dioxide }
  if settings.ambient is some(ambient) { @climate.ambient = ambient }
}

// ## What users are promised of every minute

// Only a freezing yard can take the fruit below its limit.
pub proof fn the_unit_never_freezes_fruit(container: Container) {
  spec limit = container.climate.load.freezing_limit
  claim if container.climate.fruit >= limit and container.climate.ambient >= limit {
    container.after_minute().climate.fruit >= limit
  }
}

// This holds whatever its targets are, and however warm it is.
pub proof fn a_load_with_power_never_suffocates(container: Container) {
  require container.is_plugged_in

  spec before = container.climate.air
  spec after = container.after_minute().climate.air
  claim if before.oxygen >= 2 { after.oxygen >= 2 }
  claim if before.carbon_dioxide <= 18 { after.carbon_dioxide <= 18 }
}

// Fresh air that it could do without never stops a warm load that's above 10 °C from cooling.
pub proof fn spare_air_never_stops_cooling(container: Container) {
  require container.is_warm(), container.climate.fruit > 10

  claim if container.is_vented_without_need() {
    container.after_minute().climate.fruit < container.climate.fruit
  }
}

// **The warm limit** comes before the gas targets. In a minute that leaves a locked load above it,
// the load is vented or scrubbed only if it needs that, unless it's all but at its target. It comes
// before airing too, if the load breathes too fast for that to open its door.
pub proof fn the_warm_limit_comes_first(container: Container) {
  require container.door is :locked or container.climate.outbreathes_vent()

  spec fruit = container.after_minute().climate.fruit
  claim if fruit > max(container.climate.load.warm_limit, container.targets.temperature + 0.01) {
    not container.is_vented_without_need() and not container.is_scrubbed_without_need()
  }
}

// **The freezing limit** comes before the gas targets too, in a yard that's colder than it. In a
// minute that leaves a locked load below it, the load is vented only if it needs that, unless it's
// all but at its target.
pub proof fn the_freezing_limit_comes_first(container: Container) {
  spec limit = container.climate.load.freezing_limit

  require container.door is :locked, container.climate.ambient < limit

  spec fruit = container.after_minute().climate.fruit
  claim if fruit < min(limit, container.targets.temperature - 0.01) {
    not container.is_vented_without_need()
  }
}

// ## What the claims mean

// The air that a load needs, whatever its targets. These levels are short of those that harm it.
spec fn Container.needs_vent(self) -> Bool {
  @climate.air.oxygen < 3 or @climate.air.carbon_dioxide > 16
}

spec fn Container.needs_scrubber(self) -> Bool { @climate.air.carbon_dioxide > 15 }

spec fn Container.is_vented_without_need(self) -> Bool { @activity().vents() and not @needs_vent() }

spec fn Container.is_scrubbed_without_need(self) -> Bool {
  @activity().scrubs() and not @needs_scrubber()
}

// A load is warm while it still has some way to cool. That has nothing to do with its warm limit.
spec fn Container.is_warm(self) -> Bool {
  @climate.fruit > max(@targets.temperature + 1, @climate.load.freezing_limit + 2.5)
}

// A load that's cooled first gets only the air that it needs. Being warm is one reason, and the
// other is that more air would overheat it. This is for a load that's locked or airing.
spec fn Container.is_cooled_first(self) -> Bool {
  if @door is :airing {
    @climate.outbreathes_vent()
      and (@is_warm() or @would_overheat(Treatment { vents: true, scrubs: false }))
  } else {
    @is_warm() or @would_overheat(@treatment_short_of_freezing())
  }
}

// What the gas targets call for, but with only the venting that's needed if they'd freeze the load.
spec fn Container.treatment_short_of_freezing(self) -> Treatment {
  wanted = @treatment_for_gas_targets()
  if @would_freeze(wanted) { Treatment { ..wanted, vents: @needs_vent() } } else { wanted }
}

spec fn Container.treatment_for_gas_targets(self) -> Treatment {
  Air { oxygen, carbon_dioxide } = @climate.air
  Treatment {
    vents: oxygen < @targets.oxygen or carbon_dioxide > @targets.carbon_dioxide + 1,
    scrubs: carbon_dioxide > @targets.carbon_dioxide,
  }
}

// Whether a minute of this would leave the fruit above its warm limit, and off its target.
spec fn Container.would_overheat(self, treatment: Treatment) -> Bool {
  @climate.after_minute(controller.run(@climate, @targets, treatment)).fruit
    > max(@climate.load.warm_limit, @targets.temperature + 0.01)
}

// Whether it would leave the fruit below its freezing limit and off its target, in a freezing yard.
spec fn Container.would_freeze(self, treatment: Treatment) -> Bool {
  fruit = @climate.after_minute(controller.run(@climate, @targets, treatment)).fruit
  limit = @climate.load.freezing_limit
  @climate.ambient < limit and fruit < limit and fruit < @targets.temperature - 0.01
}

// Whether it's locked, has power and the default limits, and is neither too_warm nor too_cold.
pub spec fn Container.is_held_within_default_limits(self) -> Bool {
  @door is :locked and @is_plugged_in and @has_default_limits() and -1.51 <= @climate.fruit <= 5.01
}

// LOAD and SET refuse a target that's outside the limits.
pub spec fn Container.has_default_limits(self) -> Bool {
  @climate.load.freezing_limit == -1.5
    and @climate.load.warm_limit == 5
    and -1.5 <= @targets.temperature <= 5
}

// What time alone can do to a door.
spec fn Door.may_become(self, later: Door) -> Bool {
  later == self or (self is :airing and later is :open)
}

// Both the estimate and the yard's time are proved to follow this.
pub spec fn Container.after_minutes(self, minutes: Int) -> Container {
  claim @door.may_become(result.door) and result.climate.load == @climate.load
  claim result.targets == @targets
  claim if @is_held_within_default_limits() { result.is_held_within_default_limits() }

  if minutes <= 0 { self } else { @after_minutes(minutes - 1).after_minute() }
}

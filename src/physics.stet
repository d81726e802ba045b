// What one minute does to the fruit and the air in a 40-foot container.
//
// The load has one temperature throughout, and the air is well mixed. Heat flows are in microwatts,
// which is what watts per degree come to when they're multiplied by a Celsius's units.
must not panic

import ./air { Air, max_breathable_carbon_dioxide, outside_air, Share, whole }
import ./cherries { FruitTemperature, Load }
import ./units { Ambient, Celsius, Percent }

const watt = 1_000_000

const empty_liters = 67_000
const empty_joules_per_degree = 1_500_000
const joules_per_kilogram_degree = 3_700
const joules_per_milliliter_of_oxygen = 21

pub const supply_watts_per_degree = 1_600
const max_cooling = 10_000 * watt
const max_heating = 5_000 * watt

const scrubber_liters_per_minute = 100
const scrubber_heat = 800 * watt

// How the inside is joined to the yard. Each row counts the heat that comes through the walls too.
table Opening | liters_per_minute: Int | watts_per_degree: Int {
  leaks       | 2                      | 45
  vent        | 2_500                  | 145
  door        | 20_000                 | 845
}

pub type Supply = Celsius where -4 <= it <= 30

// What a running unit does to the air.
pub data Treatment { vents: Bool, scrubs: Bool }

// What a container does for one minute.
pub type Activity = sealed | door_open | running(supply: Supply, treatment: Treatment)

// The fruit, the air around it, and the yard's temperature.
pub data Climate { load: Load, ambient: Ambient, fruit: FruitTemperature, air: Air }

pub fn Activity.vents(self) -> Bool { self is :running(_, treatment) and treatment.vents }
pub fn Activity.scrubs(self) -> Bool { self is :running(_, treatment) and treatment.scrubs }

fn Activity.opening(self) -> Opening {
  if self is :door_open { :door } else if @vents() { :vent } else { :leaks }
}

pub fn Climate.after_minute(self, activity: Activity) -> Climate {
  Climate { ..self, fruit: @fruit_after_minute(activity), air: @air_after_minute(activity) }
}

// The oxygen that the whole load uses, in microliters per minute.
fn Climate.oxygen_demand(self) -> Int { cherries.respiration(@fruit, @air) * @load.kilograms / 60 }

// ## Heat

pub fn Climate.fruit_after_minute(self, activity: Activity) -> FruitTemperature {
  heat = match activity {
    :sealed | :door_open => @natural_heat(activity.opening())
    :running(supply, treatment) => @heat_gain(treatment) + @supplied_heat(supply)
  }

  joules_per_degree = empty_joules_per_degree + @load.kilograms * joules_per_kilogram_degree
  @fruit + Celsius.units(heat * 60 / joules_per_degree)
}

// The heat that a running unit has to remove, just to hold the fruit's temperature.
pub fn Climate.heat_gain(self, treatment: Treatment) -> Int {
  natural = @natural_heat(if treatment.vents { :vent } else { :leaks })
  if treatment.scrubs { natural + scrubber_heat } else { natural }
}

// The heat from the fruit's breathing and from the yard.
fn Climate.natural_heat(self, opening: Opening) -> Int {
  from_breathing = @oxygen_demand() * joules_per_milliliter_of_oxygen * 1_000 / 60
  from_breathing + opening.watts_per_degree * (@ambient - @fruit).units
}

// A unit that's asked for more than it can deliver runs flat out.
fn Climate.supplied_heat(self, supply: Supply) -> Int {
  (supply_watts_per_degree * (supply - @fruit).units).clamp(-max_cooling, max_heating)
}

// ## Gases

// Whether the fruit, given fresh air, would make well over the carbon dioxide that the vent can
// carry off in air that's fit to breathe. A tenth too much is cooled away in the hours that airing
// takes.
pub fn Climate.outbreathes_vent(self) -> Bool {
  // The claims about airing call this too, so they wouldn't notice a slip in it.
  claim if @load.kilograms == 28_000 and 21 <= @fruit <= 50 { result }
  claim if @fruit <= 20 { not result }

  headroom = max_breathable_carbon_dioxide - outside_air.carbon_dioxide
  carried_off = Opening.vent.liters_per_minute * headroom.units / 100
  Climate { ..self, air: outside_air }.oxygen_demand() > carried_off + carried_off / 10
}

fn Climate.air_after_minute(self, activity: Activity) -> Air {
  // A microliter per liter is a hundred of a Percent's units.
  var inside = @air.after_breathing(Percent.units(@oxygen_demand() * 100 / @air_liters()))
  if activity.scrubs() {
    inside = inside.after_scrubbing(@share_of(scrubber_liters_per_minute))
  }

  inside.after_exchanging(@share_of(activity.opening().liters_per_minute))
}

// A kilogram of cherries takes up about a liter.
fn Climate.air_liters(self) -> Int { empty_liters - @load.kilograms }

fn Climate.share_of(self, liters: Int) -> Share {
  require 0 <= liters <= @air_liters()

  liters * whole / @air_liters()
}

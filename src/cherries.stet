// A load of cherries, and how fast it breathes.
must not panic

import ./air { Air }
import ./units { Celsius, Percent }

// A 40-foot container carries up to about 28 tonnes.
pub type Kilograms = Int where 1 <= it <= 28_000

// Sweeter fruit freezes at a lower temperature, so each load has its own limits.
pub type FreezingLimit = Celsius where -4 <= it <= 0
pub type WarmLimit = Celsius where 0 <= it <= 30

pub data Load {
  kilograms: Kilograms,
  freezing_limit: FreezingLimit = -1.5,
  warm_limit: WarmLimit = 5,
}

// What a trip's log keeps of its load.
pub data Limits { freezing: FreezingLimit, warm: WarmLimit }

pub fn Load.limits(self) -> Limits { Limits { freezing: @freezing_limit, warm: @warm_limit } }

// Fruit can't get colder than the coldest yard, and stops heating itself once it's dead.
pub type FruitTemperature = Celsius where -20 <= it <= 61

// Microliters of oxygen, per kilogram of fruit and per hour.
pub type Respiration = Int where 0 <= it <= 100_000

// The rate with unlimited oxygen, at every fifth degree. It grows about 2.5 times for each ten
// degrees, until the heat begins to kill the fruit.
table full_respiration_at(degrees: Int) -> Respiration {
  -5   => 2_000
  0    => 4_500
  5    => 7_100
  10   => 11_200
  15   => 17_800
  20   => 28_000
  25   => 44_500
  30   => 65_000
  35   => 85_000
  40   => 100_000
  45   => 80_000
  50   => 40_000
  55   => 10_000
  else => 0
}

fn full_respiration(fruit: FruitTemperature) -> Respiration {
  step = Celsius(5).units
  below = fruit.units.floor_div(step) * 5
  excess = fruit.units.floor_mod(step)
  (full_respiration_at(below) * (step - excess) + full_respiration_at(below + 5) * excess) / step
}

// Low oxygen and high carbon dioxide both slow the fruit down, which is why the air is controlled.
// These are the levels at which each of them halves the rate.
const halving_oxygen: Percent = 2.5
const halving_carbon_dioxide: Percent = 40

pub fn respiration(fruit: FruitTemperature, air: Air) -> Respiration {
  starved = full_respiration(fruit) * air.oxygen.units / (air.oxygen + halving_oxygen).units
  starved * halving_carbon_dioxide.units / (halving_carbon_dioxide + air.carbon_dioxide).units
}

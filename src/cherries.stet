// A load of cherries.
must not panic

import ./units { Celsius }

// A 40-foot container carries up to about 28 tonnes.
pub type Kilograms = Int where 1 <= it <= 28_000

// Sweeter fruit freezes at a lower temperature, so each load has its own limits.
pub type FreezingLimit = Celsius where -4 <= it <= 0
pub type WarmLimit = Celsius where 0 <= it <= 30

pub data Load {
  kilograms: Kilograms,
  freezing_limit: FreezingLimit = -1.5,
  warm_limit: WarmLimit = 5,
}

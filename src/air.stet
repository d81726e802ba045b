// The air inside a container.
must not panic

import ./units { Percent }

// The rest is nitrogen. Fruit swaps oxygen for as much carbon dioxide, so the two never add up to
// more than they do outside, or in a mix.
pub data Air { oxygen: Gas, carbon_dioxide: Gas } where oxygen + carbon_dioxide <= 21

pub type Gas = Percent where 0 <= it <= 21

pub const outside_air: Air = Air { oxygen: 20.9, carbon_dioxide: 0.04 }

// What a yard can flush a container with.
pub type Mix = Air where 3 <= it.oxygen <= 20 and it.carbon_dioxide <= 15

// A part of a container's air, in millionths.
pub type Share = Int where 0 <= it <= whole

pub const whole = 1_000_000

// These are the usual workplace limits.
const min_breathable_oxygen: Percent = 19.5
pub const max_breathable_carbon_dioxide: Percent = 0.5

pub fn Air.is_breathable(self) -> Bool {
  @oxygen >= min_breathable_oxygen and @carbon_dioxide <= max_breathable_carbon_dioxide
}

pub fn Air.after_breathing(self, oxygen_used: Percent) -> Air {
  require 0 <= oxygen_used <= @oxygen

  Air { oxygen: @oxygen - oxygen_used, carbon_dioxide: @carbon_dioxide + oxygen_used }
}

// Replaces a share of the air with air from outside.
pub fn Air.after_exchanging(self, share: Share) -> Air {
  Air {
    oxygen: blend(@oxygen, outside_air.oxygen, share),
    carbon_dioxide: blend(@carbon_dioxide, outside_air.carbon_dioxide, share),
  }
}

// Takes the carbon dioxide out of a share of the air.
pub fn Air.after_scrubbing(self, share: Share) -> Air {
  Air { oxygen: @oxygen, carbon_dioxide: blend(@carbon_dioxide, 0, share) }
}

fn blend(present: Gas, incoming: Gas, share: Share) -> Gas {
  Percent.units((present.units * (whole - share) + incoming.units * share) / whole)
}

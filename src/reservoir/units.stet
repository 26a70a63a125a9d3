// The quantities that a planner supplies, in whatever units the planner chooses.

// The spec gives no limit. This one lets a full reservoir and a month's inflow add up in an Int.
pub const max_volume = 1_000_000_000_000_000_000

pub type Volume = Int where 0 <= it <= max_volume

// Water is counted in whole units, but what's measured to find the evaporation may have fractions.
pub type Measure = Decimal(3)
pub type Area = Measure where it >= 0
pub type Depth = Measure  // This is net of the rain on the lake, so it may be negative.

// How much area times depth makes one unit of volume. It's 100 for hectares, millimetres and
// megalitres, and 12 for acres, inches and acre-feet.
pub type AreaDepthPerVolume = Int where it >= 1

// How air lifts a chest, and how far the chest then moves.
import ./force { Force, Notation, kg }

// Chests move in steps of this many metres, which keeps every pressure a multiple of half a bar.
pub const step = 5
pub const max_depth = 40

// A chest rises one step in a turn for each this much spare lift.
pub const lift_per_step = 10 * kg
pub const lift_per_metre = lift_per_step / step

// A chest that surfaces with more spare lift than this spills.
pub const gentle_lift = 10 * kg

// Metres below the surface.
pub type Depth = Int where 0 <= it <= max_depth and it % step == 0

// An amount of air, as measured at the surface.
pub type Litres = Int where 0 <= it <= 9999

pub type Kilos = Int where 1 <= it <= 999

// The pressure is one bar at the surface, and one more for every 10 m.
pub fn pressure_text(depth: Depth, notation: Notation = :fractions) -> Text {
  whole = 1 + depth / 10
  if depth % 10 == 0 { return "{whole}" }
  if notation is :decimals { "{whole}.5" } else { "{whole}½" }
}

// The water squeezes the air by its pressure, and each litre that's left lifts a kilogram.
pub fn lift(air: Litres, depth: Depth) -> Force {
  // The division leaves no remainder.
  claim result * (10 + depth) == air * 10 * kg
  claim 0 <= result <= air * kg

  // A chain can halve it exactly.
  claim result % 2 == 0

  air * (10 * kg / (10 + depth))
}

pub proof fn air_swells_as_it_rises(air: Litres, deeper: Depth, shallower: Depth) {
  require air > 0 and shallower < deeper
  claim lift(air, shallower) > lift(air, deeper)
}

// Returns where a chest is after a turn. It rises a step for each `lift_per_step` or part of one,
// sinks a step for each whole one that it's short of, and stops at the surface or the seabed.
pub fn depth_after(depth: Depth, seabed: Depth, spare: Force) -> Depth {
  claim result <= seabed
  claim if 0 < result < seabed {
    2 * kg * (depth - result) - 10 * kg < spare <= 2 * kg * (depth - result)
  }

  claim if 0 < depth <= seabed { (result < depth) == (spare > 0) }
  claim if depth < seabed { (result > depth) == (spare <= -10 * kg) }

  (depth - step * spare.ceil_div(lift_per_step)).clamp(0, seabed)
}

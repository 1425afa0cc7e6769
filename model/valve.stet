// The reed, as a valve between the mouth and the bore.
//
// Pressures are in units of the hardest breath. Flows are multiplied by the bore's impedance, which
// puts them in the same units.

import ./glide { Level }

// The pressure that shuts the reed rises with the breath, as a real reed stiffens when it curls
// against the mouthpiece. That lets it speak from a soft breath to the hardest without choking.
const stiffness_at_rest = 0.08
const stiffness_per_breath = 1.45

// Drag in the slit. It also absorbs the bore's sound once the breath has stopped.
const drag = 0.05

// The share of the way to its balance that the reed moves in one step.
const agility = 0.75

// How far the reed can be pushed open, where 1 is its opening at rest.
const widest_opening = 1.5

// What the player's mouth does to the reed.
pub type Embouchure { closing_pressure: F64, aperture: F64 }
  claim 0.05 <= @closing_pressure <= 2.0 and 0.0 <= @aperture <= 1.0

// A tighter lip leaves a narrower slit, which less pressure can shut.
pub fn Embouchure.new(breath: Level, lip: Level) -> Embouchure {
  closing_pressure = (stiffness_at_rest + stiffness_per_breath * breath) * (1.1 - 0.2 * lip)
  Embouchure { closing_pressure, aperture: (0.52 - 0.24 * lip) * closing_pressure.sqrt() }
}

pub type Valve { opening: F64 }
  claim 0.0 <= @opening <= 1.6

pub fn Valve.new() -> Valve { Valve { opening: 1.0 } }

// Takes the wave that arrives from the bore, and returns the one that the reed sends back down it.
pub inline fn Valve.reflect(edit self, embouchure: Embouchure, mouth: F64, arriving: F64) -> F64 {
  // The reed can't amplify. Half of the mouth's pressure is the point that waves swing about, and
  // none leaves farther from it than it arrived, apart from rounding.
  claim if 0.0 <= mouth <= 2.0 and arriving.abs() <= 1000.0 {
    (result - mouth / 2.0).abs() <= (arriving - mouth / 2.0).abs() + 1e-9
  }

  push = mouth - 2.0 * arriving
  flow = flow_through(embouchure.aperture * @opening, push)

  // The reed beats against the mouthpiece at one end of its travel, and the lip stops the other.
  free = 1.0 - (push - flow) / embouchure.closing_pressure
  balance = if free > 0.0 { min(free, widest_opening) } else { 0.0 }
  @opening = agility * balance + (1.0 - agility) * @opening
  arriving + flow
}

// Returns the flow through a slit. `push` is the drop in pressure that there would be with no flow.
//
// The air's speed v needs a drop of v|v| + drag v, by Bernoulli's law, and the flow slit v takes
// that much off the drop. This is the root of that quadratic, in a form that never divides by zero.
fn flow_through(slit: F64, push: F64) -> F64 {
  claim if 0.0 <= slit <= 2.0 and 0.0 <= push <= 1e4 { -1e-10 <= result <= push + 1e-10 }
  claim if 0.0 <= slit <= 2.0 and -1e4 <= push <= 0.0 { push - 1e-10 <= result <= 1e-10 }

  b = drag + slit
  root = (b * b + 4.0 * push.abs()).sqrt()
  share = 2.0 * slit / (b + root)
  share * push
}

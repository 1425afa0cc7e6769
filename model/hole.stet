// A tone hole, as a plug of air in the bore's wall that a finger makes harder to move.
//
// Lengths are in steps there and back, as a tube's are.

import math { pi }
import ./glide { Glide, Level, Pace }

// A finger seals the hole before its sensor reads 1, and clears it before it reads 0. A real bore
// is spoiled by the smallest leak, and sensors seldom reach the ends of their range.
const sensor_margin = 0.05

// A reading is an F32, so one that's right on the margin may miss it by a little.
const reading_error = 1e-6

// Even a sealed hole leaks this much, which keeps its air out of the slow subnormal numbers.
const sealed_admittance = 1e-18

// The drag on the hole's air, as a share of its inertia at the hole's own note. A finger adds to
// it, which makes a half-covered hole a little stuffy and stills the air in a closed one.
const open_drag = 0.03
const finger_drag = 0.15

// How a hole scatters waves at one position of the finger.
type Junction { coupling: F64, share: F64, retention: F64 }
  claim 0.0 <= @coupling <= 4.0 and 0.1 <= @share <= 1.0 and 0.0 <= @retention <= 1.0
  // The three branches share one pressure, and their flows add up.
  claim (@share * (2.0 + @coupling * @coupling) - 2.0).abs() <= 1e-12

fn Junction.new(admittance: F64, retention: F64) -> Junction {
  proved require 0.0 <= admittance <= 14.0 and 0.0 <= retention <= 1.0

  coupling = admittance.sqrt()
  Junction { coupling, share: 2.0 / (2.0 + admittance), retention }
}

pub type Hole {
  pub readonly finger: Glide,
  open_admittance: F64,
  leverage: F64,
  radians_per_step: F64,
  junction: Junction,
  air: F64,
}
  claim 0.0 <= @open_admittance <= 13.0 and 0.0 <= @leverage <= 1e5
  claim 0.0 <= @radians_per_step <= 2.0

pub fn Hole.unused() -> Hole { Hole(position: 1.0, length: 2.0, length_below: 3.0) }

// Makes a covered hole at `position`. It's sized so that opening it shortens the bore's sounding
// length from `length_below` to `length`.
pub fn Hole.new(position: F64, length: F64, length_below: F64) -> Hole {
  proved require 1.0 <= position and 0.079 <= length - position
  proved require 2.0 <= length and 1.0 <= length_below - length and length_below <= 3800.0

  // The hole and the bore beyond it are two masses of air in parallel.
  beyond = length_below - position
  open_admittance = 1.0 / (length - position) - 1.0 / beyond

  var hole = Hole {
    finger: Glide(1.0),
    open_admittance,
    leverage: open_admittance * beyond,
    radians_per_step: pi / length,
    junction: Junction { coupling: 0.0, share: 1.0, retention: 0.0 },
    air: 0.0,
  }

  hole.fit_junction()
  hole
}

pub fn Hole.aim(edit self, cover: Level) {
  claim if cover >= 0.951 { @finger.target == 1.0 }
  claim if cover <= 0.05 { @finger.target == 0.0 }
  claim @finger.level == old @finger.level
  claim identical(self, Hole { ..old self, finger: @finger })

  @finger.aim(((cover - sensor_margin) / (1.0 - 2.0 * sensor_margin)).clamp(0.0, 1.0))
}

// Whether the finger is heading right off the hole, or right onto it.
pub fn Hole.is_open(self) -> Bool { @finger.target < reading_error }
pub fn Hole.is_sealed(self) -> Bool { @finger.target > 1.0 - reading_error }

// Returns the sounding length of the hole's own note.
pub fn Hole.length(self) -> F64 { pi / @radians_per_step }

pub inline fn Hole.move_finger(edit self, pace: Pace) {
  claim identical(@air, old @air)
  claim (@finger.level - old @finger.level).abs() <= pace * 1.001

  if not @finger.is_moving() { return }
  @finger.advance(pace)
  @fit_junction()
}

inline fn Hole.fit_junction(edit self) {
  // On this curve, the sounding length changes in step with the cover.
  cover = @finger.level
  admittance = @open_admittance * (1.0 - cover) / (1.0 + cover * @leverage) + sealed_admittance

  @junction =
    Junction(admittance, retention: 1.0 - @radians_per_step * (open_drag + finger_drag * cover))
}

// The waves that leave a hole along the bore, and the flow that leaves through it.
pub data Scattered { to_bell: F64, to_reed: F64, outflow: F64 }

spec fn energy(a: F64, b: F64, c: F64) -> F64 { a * a + b * b + c * c }

// `air` is scaled so that its square is the energy that it holds. Energy is then conserved whatever
// the coupling, so no movement of a finger can pump the bore up.
pub inline fn Hole.scatter(edit self, from_reed: F64, from_bell: F64) -> Scattered {
  spec is_in_range =
    from_reed.abs() <= 10.0 and from_bell.abs() <= 10.0 and (old @air).abs() <= 100.0
  claim if is_in_range {
    energy(result.to_bell, result.to_reed, @air) <= energy(from_reed, from_bell, old @air) + 1e-5
  }

  Junction { coupling, share, retention } = @junction
  pressure = share * from_reed + share * (from_bell + coupling * @air)
  proof if is_in_range { adds_no_energy(@junction, from_reed, from_bell, @air) }
  @air = retention * (@air - coupling * pressure)

  Scattered {
    to_bell: pressure - from_bell,
    to_reed: pressure - from_reed,
    outflow: 2.0 * (from_reed + from_bell - pressure),
  }
}

proof fn adds_no_energy(junction: Junction, a: F64, b: F64, air: F64) {
  require a.abs() <= 10.0, b.abs() <= 10.0, air.abs() <= 100.0

  spec c = junction.coupling
  spec pressure = junction.share * a + junction.share * (b + c * air)
  spec moved = air - c * pressure
  claim energy(pressure - b, pressure - a, junction.retention * moved) <= energy(a, b, air) + 1e-5

  // The energy that's gained is the pressure times this, which is zero but for rounding.
  prove (pressure * (2.0 + c * c) - 2.0 * (a + b + c * air)).abs() <= 1e-9

  // So the junction adds none, and the drag only takes some away.
  prove energy(pressure - b, pressure - a, moved) <= energy(a, b, air) + 1e-6
  prove (junction.retention * moved) * (junction.retention * moved) <= moved * moved + 1e-7
}

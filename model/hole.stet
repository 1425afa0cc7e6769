// A tone hole, as a plug of air in the bore's wall that a finger makes harder to move.
//
// Lengths are in steps there and back, as a tube's are.

import math { pi }
import ./glide { Glide, Level, Pace }

// A finger seals the hole before its sensor reads 1, and clears it before it reads 0. A real bore
// is spoiled by the smallest leak, and sensors seldom reach the ends of their range.
const sensor_margin = 0.05

// Even a sealed hole leaks this much, which keeps its air out of the slow subnormal numbers.
const sealed_admittance = 1e-18

// The drag on the hole's air, as a share of its inertia at the hole's own note. A finger adds to
// it, which makes a half-covered hole a little stuffy and stills the air in a closed one.
const open_drag = 0.03
const finger_drag = 0.15

// How a hole scatters waves at one position of the finger.
data Junction { coupling: F64, share: F64, retention: F64 }

pub type Hole {
  finger: Glide,
  open_admittance: F64,
  leverage: F64,
  radians_per_step: F64,
  junction: Junction,
  air: F64,
}

pub fn Hole.unused() -> Hole { Hole(position: 1.0, length: 2.0, length_below: 3.0) }

// Makes a covered hole at `position`. It's sized so that opening it shortens the bore's sounding
// length from `length_below` to `length`.
pub fn Hole.new(position: F64, length: F64, length_below: F64) -> Hole {
  // The hole and the bore beyond it are two masses of air in parallel.
  beyond = length_below - position
  open_admittance = 1.0 / (length - position) - 1.0 / beyond

  var hole = Hole {
    finger: Glide(1.0),
    open_admittance,
    leverage: open_admittance * beyond,
    radians_per_step: pi / length,
    junction: Junction { coupling: 0.0, share: 1.0, retention: 0.0 },
    air: 0.0,
  }

  hole.fit_junction()
  hole
}

pub fn Hole.aim(edit self, cover: Level) {
  @finger.aim(((cover - sensor_margin) / (1.0 - 2.0 * sensor_margin)).clamp(0.0, 1.0))
}

pub inline fn Hole.move_finger(edit self, pace: Pace) {
  if not @finger.is_moving() { return }
  @finger.advance(pace)
  @fit_junction()
}

inline fn Hole.fit_junction(edit self) {
  // On this curve, the sounding length changes in step with the cover.
  cover = @finger.level
  admittance = @open_admittance * (1.0 - cover) / (1.0 + cover * @leverage) + sealed_admittance

  @junction = Junction {
    coupling: admittance.sqrt(),
    share: 2.0 / (2.0 + admittance),
    retention: 1.0 - @radians_per_step * (open_drag + finger_drag * cover),
  }
}

// The waves that leave a hole along the bore, and the flow that leaves through it.
pub data Scattered { to_bell: F64, to_reed: F64, outflow: F64 }

// `air` is scaled so that its square is the energy that it holds. Energy is then conserved whatever
// the coupling, so no movement of a finger can pump the bore up.
pub inline fn Hole.scatter(edit self, from_reed: F64, from_bell: F64) -> Scattered {
  Junction { coupling, share, retention } = @junction
  pressure = share * from_reed + share * (from_bell + coupling * @air)
  @air = retention * (@air - coupling * pressure)

  Scattered {
    to_bell: pressure - from_bell,
    to_reed: pressure - from_reed,
    outflow: 2.0 * (from_reed + from_bell - pressure),
  }
}

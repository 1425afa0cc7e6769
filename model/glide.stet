// Turns sensor readings, which jump and may be nonsense, into controls that move smoothly.

pub type Level = F64 where 0.0 <= it <= 1.0

// The share of the remaining distance that a glide covers in one sample.
pub type Pace = F64 where 0.0001 <= it <= 0.1

// A glide arrives once it's this close. Otherwise it would creep on into subnormal numbers,
// which are slow.
const close_enough = 1e-6

// Returns the level that a sensor means, or none if its reading isn't a finite number.
pub fn level_of(reading: F32) -> Level? {
  claim (result is none) == not reading.is_finite()
  claim if 0.0 <= reading <= 1.0 { result == F64(reading) }
  claim if reading.is_finite() and reading < 0.0 { result == 0.0 }
  claim if reading.is_finite() and reading > 1.0 { result == 1.0 }

  if not reading.is_finite() { return none }
  F64(reading).clamp(0.0, 1.0)
}

// Follows a target through two lags in a row, so that even its speed never jumps.
pub type Glide { pub readonly target: Level, lead: Level, pub readonly level: Level }

pub fn Glide.new(level: Level) -> Glide { Glide { target: level, lead: level, level } }

pub fn Glide.aim(edit self, target: Level) {
  claim @target == target and @level == old @level

  @target = target
}

pub fn Glide.is_moving(self) -> Bool { @level != @target or @lead != @target }

pub fn Glide.advance(edit self, pace: Pace) {
  claim (@level - old @level).abs() <= pace * 1.001

  @lead = approach(@lead, @target, pace)
  @level = approach(@level, @lead, pace)
}

pub fn approach(from: Level, to: Level, pace: Pace) -> Level {
  claim (result - from).abs() <= pace * 1.001

  gap = to - from
  if gap.abs() < close_enough { to } else { from + pace * gap }
}

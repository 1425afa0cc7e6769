// Makes the instrument's samples quieter or louder. It comes after the instrument, so neither the
// reed nor the tuner ever hears it.

import ./glide { Glide, Pace }
import ./output { ceiling }

// The range of a voice's volume, in decibels.
export const min_volume = -40.0
export const max_volume = 12.0

pub type Decibels = F64 where min_volume <= it <= max_volume

const ln_of_ten = 10.0.ln()

// The gain at the top of the glide's range. It's a power of two, so that a gain of 1 is exact.
const full_gain = 4.0

pub type Gain = F64 where 0.0 <= it <= full_gain

// Turned up, a wave keeps its shape as far as this. At the highest volume, the loudest note at a
// breath of 0.2 peaks at about 0.37.
const knee = 0.42

pub type Volume { glide: Glide, has_played: Bool }

pub fn Volume.new() -> Volume { Volume { glide: Glide(1.0 / full_gain), has_played: false } }

pub spec fn Volume.target_gain(self) -> F64 { full_gain * @glide.target }

pub spec fn Volume.rests_at(self, gain: F64) -> Bool { @gain() == gain and not @glide.is_moving() }

// It's at 0 decibels, and isn't on its way anywhere else.
pub spec fn Volume.is_neutral(self) -> Bool { @glide.level == 0.25 and @rests_at(1.0) }

pub fn Volume.aim(edit self, decibels: Decibels) {
  claim if decibels == 0.0 and (old self).is_neutral() { @is_neutral() }

  @glide.aim(gain_of(decibels) / full_gain)
  if not @has_played { @restart() }
}

// Returns 10 ^ (decibels / 20), as the 64th power of a short series for e ^ x. The prover can't
// follow `pow`, and has to see that the gain is in range, and that 0 gives exactly 1.
fn gain_of(decibels: Decibels) -> F64 {
  claim 0.0099 <= result <= 3.99
  claim if decibels == 0.0 { result == 1.0 }

  x = decibels * (ln_of_ten / 20.0 / 64.0)
  root = 1.0 + x * (1.0 + x / 2.0 * (1.0 + x / 3.0 * (1.0 + x / 4.0 * (1.0 + x / 5.0))))
  root.powi(64)
}

// Skips the glide, for an instrument that's yet to play its first sample.
pub fn Volume.restart(edit self) {
  @glide = Glide(@glide.target)
  @has_played = false
}

// Moves on by one sample.
pub inline fn Volume.advance(edit self, pace: Pace) {
  claim @target_gain() == (old self).target_gain()
  claim (@gain() - (old self).gain()).abs() <= 4.01 * pace
  claim if (old self).rests_at((old self).gain()) { identical(@glide, old @glide) }

  @has_played = true
  if @glide.is_moving() { @glide.advance(pace) }
}

pub fn Volume.gain(self) -> Gain {
  prove 0.0 <= full_gain * @glide.level <= full_gain
  full_gain * @glide.level
}

// Takes one of the instrument's samples, and returns the one that she hears.
pub fn amplified(sample: F32, gain: Gain) -> F32 {
  require -0.75 <= sample <= 0.75

  claim if gain == 1.0 { identical(result, sample) }
  claim if gain != 1.0 and (gain < 1.0 or sample.abs() <= 0.1) { result == F32(gain * F64(sample)) }

  // No gain blasts, makes a sound out of silence, or turns a wave over.
  claim -0.75 <= result <= 0.75
  claim if sample >= 0.0 { result >= 0.0 }
  claim if sample <= 0.0 { result <= 0.0 }

  // Turning up never makes a sample quieter, or louder than was asked for, apart from rounding.
  spec size_before = F64(sample).abs()
  claim if gain >= 1.0 {
    size_before - 1e-6 <= F64(result).abs() <= gain * size_before + 1e-6
  }

  if gain == 1.0 { return sample }
  sound = gain * F64(sample)
  if gain <= 1.0 or sound.abs() <= knee { return F32(sound) }
  size = F32(rounded_off(sound.abs(), gain))
  if sound < 0.0 { -size } else { size }
}

// Fits all that's over the knee in under the ceiling. Cutting it off there would click, and stop
// the note from swelling. This curve leaves the knee with no corner, and always rises. It bends
// just enough to take the ceiling to itself, so it straightens out as the gain falls to 1.
fn rounded_off(size: F64, gain: Gain) -> F64 {
  proved require gain >= 1.0 and knee <= size <= gain * 0.75 + 1e-12
  claim 0.0 <= result <= 0.75 + 1e-9
  claim result <= size + 1e-9
  claim size <= gain * result + 1e-8

  bend = 1.0 / (F64(ceiling) - knee) - 1.0 / (gain * F64(ceiling) - knee)
  excess = size - knee

  // There's 0.33 of room between the knee and the ceiling, and the excess is fitted into it.
  prove -1e-12 <= bend <= 3.1
  prove 0.0 <= excess <= 2.6
  prove excess <= (F64(ceiling) - knee) * (1.0 + bend * excess) + 1e-10
  prove bend * excess <= (gain - 1.0) * (0.75 / 0.33) + 1e-11
  kept = excess / (1.0 + bend * excess)
  prove 0.0 <= kept <= 0.33 + 1e-9
  prove excess <= kept * (1.0 + bend * excess) + 1e-12
  prove excess <= kept + kept * (gain - 1.0) * (0.75 / 0.33) + 1e-10
  knee + kept
}

// The rest says what `advance` does as values, for claims to name.

fn Volume.advanced(self, pace: Pace) -> Volume {
  var volume = copy self
  volume.advance(pace)
  volume
}

pub spec fn Volume.after(self, samples: Int, pace: Pace) -> Volume {
  if samples <= 0 { self } else { @after(samples - 1, pace).advanced(pace) }
}

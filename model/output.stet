// Turns the flow that leaves the bore into the samples that reach her ears.

import math { pi, tau }
import ./glide { Level }

// No sample is ever farther from zero than this, at any volume. At a volume of 0, the hardest
// breath peaks at about 0.5.
export const ceiling: F32 = 0.75

const gain = 0.35

// Anything quieter, which is far below what 24 bits can hold, comes out as exactly zero.
const silence = 1e-9

pub const highest_cutoff_hz = 12_000.0

// Two poles of a low-pass filter.
type LowPass { tangent: F64, scale: F64, band: F64 = 0.0, low: F64 = 0.0 }

fn LowPass.new(cutoff_per_step: F64, damping: F64) -> LowPass {
  tangent = (pi * cutoff_per_step).tan()
  LowPass { tangent, scale: 1.0 / (1.0 + tangent * (tangent + damping)) }
}

inline fn LowPass.filter(edit self, input: F64) -> F64 {
  band = @scale * (@band + @tangent * (input - @low))
  low = @low + @tangent * band
  @band = 2.0 * band - @band
  @low = 2.0 * low - @low
  low
}

pub type Output {
  lower_pace: F64,
  radiation_pace: F64,
  slow_flow: F64,
  first: LowPass,
  second: LowPass,
  sound: F64,
}

// The openings radiate what's above `radiation_hz` well, and what's below it poorly.
pub fn Output.new(radiation_hz: F64, sample_rate: F64, step_rate: F64) -> Output {
  // Together, the two filters are a Butterworth that removes what the sample rate can't carry.
  cutoff = min(0.35 * sample_rate, highest_cutoff_hz) / step_rate
  radiation_pace = 1.0 - (-tau * radiation_hz / step_rate).exp()

  Output {
    lower_pace: radiation_pace,
    radiation_pace,
    slow_flow: 0.0,
    first: LowPass(cutoff, damping: 1.847759),
    second: LowPass(cutoff, damping: 0.765367),
    sound: 0.0,
  }
}

// The key raises `radiation_hz` by up to an octave, so that an upper note is about as loud as its
// partner. It does less in a tiny instrument, whose upper notes are weak already.
pub inline fn Output.fit_key(edit self, key: Level) {
  @radiation_pace = @lower_pace * (1.0 + key * max(1.0 - 4.0 * @lower_pace, 0.0))
}

// Takes one step's flow.
pub inline fn Output.radiate(edit self, outflow: F64) {
  @slow_flow += @radiation_pace * (outflow - @slow_flow)
  @sound = @second.filter(@first.filter(outflow - @slow_flow))
}

// The model stays under the ceiling by itself. The limit here is the last defense of her hearing,
// and holds even if a bug has filled the model with nonsense.
pub fn Output.sample(self) -> F32 {
  claim -0.75 <= result <= 0.75
  claim if 1e-6 <= (gain * @sound).abs() <= 0.74 { result == F32(gain * @sound) }

  sound = gain * @sound
  if sound.abs() >= silence { F32(sound).clamp(-ceiling, ceiling) } else { 0.0 }
}

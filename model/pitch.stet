// Measures a note's pitch from its samples as they come, with no buffer.

import math { tau }

// A sound whose fundamental never gets this loud is only the hiss of the breath.
const faintest_tone = 0.001

// In a steady tone, no cycle is more than this much longer than another.
const most_wobble = 1.05

const fewest_cycles = 4.0

// Times the upward zero crossings of the sound, after a filter has weakened its harmonics. The
// filter only slopes, so a squeak or a wrong note is measured as what it is.
pub type PitchMeter {
  pace: F64,
  stages: [F64; 3] = [0.0; 3],
  now: F64 = 0.0,
  start: F64,
  last_crossing: F64? = none,
  cycles: F64 = 0.0,
  total: F64 = 0.0,
  shortest: F64 = F64.infinity(),
  longest: F64 = 0.0,
  peak: F64 = 0.0,
}

// Makes a meter for a period of roughly `expected_period`, which ignores the first `start` samples.
pub fn PitchMeter.new(expected_period: F64, start: F64) -> PitchMeter {
  PitchMeter { pace: 1.0 - (-tau / expected_period).exp(), start }
}

pub fn PitchMeter.hear(edit self, sample: F32) {
  before = @stages[2]
  var after = F64(sample)
  for edit stage in @stages {
    stage += @pace * (after - stage)
    after = stage
  }

  @now += 1.0
  if @now <= @start { return }
  @peak = max(@peak, after.abs())
  if before < 0.0 <= after { @cross(@now - after / (after - before)) }
}

fn PitchMeter.cross(edit self, time: F64) {
  if @last_crossing is some(last) {
    @cycles += 1.0
    @total += time - last
    @shortest = min(@shortest, time - last)
    @longest = max(@longest, time - last)
  }

  @last_crossing = time
}

// Returns the period in samples, or none if there was no steady tone.
pub fn PitchMeter.period(self) -> F64? {
  is_tone = @peak >= faintest_tone and @cycles >= fewest_cycles
  if is_tone and @longest <= most_wobble * @shortest { @total / @cycles } else { none }
}

// Returns how far `hz` is above `reference`, in hundredths of a semitone.
pub fn cents_between(reference: F64, hz: F64) -> F64 { 1200.0 * (hz / reference).log2() }

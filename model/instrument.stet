// A player's breath, a reed and a bore, which together make the sound.

import ./bore { Bore, Layout, NoteIndex, max_holes }
import ./glide { Glide, Level, Pace, level_of }
import ./output { Output }
import ./valve { Embouchure, Valve }
import ./voicing { Voicing }

export const min_sample_rate = 8000
export const max_sample_rate = 192_000

pub type SampleRate = Int where min_sample_rate <= it <= max_sample_rate

// The model takes several steps for each sample, so that high notes' holes are a step apart.
const min_step_rate = 88_200

const speed_of_sound = 343.0

// Each of a glide's two lags, in seconds. A finger takes about 15 ms to cross its hole.
const glide_time = 0.004

// A breath sensor seldom rests at exactly zero, so a reading up to this counts as no breath.
const breath_margin = F64(F32(0.05))

// The turbulence in the breath, as a share of its pressure.
const hiss = 0.02

// A sound that's far too faint to come out, and keeps a resting bore out of the subnormal numbers.
const hiss_floor = 1e-40

// What the sensors read, each from 0 to 1. Any value at all is safe to pass.
pub data Controls {
  // Up to 0.05 is no breath, and 1 is the hardest. The reed starts to speak at about 0.1.
  breath: F32,
  // 0 is slack, 0.5 is neutral and 1 is tight. A tighter lip sharpens the note.
  lip: F32,
  // 0 is open, and 1 is covered. Note n of the scale has the first n holes open.
  covers: [F32; max_holes],
  // The register key. 0 is up, and 1 is down. It does nothing unless an upper note is in tune.
  key: F32 = 0.0,
}

// Returns the readings that play a note of the scale at half breath, with a neutral lip. Those are
// what the note is tuned for.
pub fn Controls.for_note(note: NoteIndex) -> Controls {
  claim result.breath == 0.5 and result.lip == 0.5 and result.key == 0.0
  claim every hole, cover in result.covers {
    cover == if hole < note { 0.0 } else { 1.0 }
  }

  var covers = [F32(1.0); max_holes]
  covers[..note].fill(0.0)
  Controls { breath: 0.5, lip: 0.5, covers }
}

fn steps_per_sample(rate: SampleRate) -> Int { min_step_rate.ceil_div(rate) }

fn step_rate(rate: SampleRate) -> F64 { F64(rate) * F64(steps_per_sample(rate)) }

// Returns the length of an ideal bore that sounds `hz`. A wave goes round it twice in each cycle.
pub fn ideal_length(hz: F64, rate: SampleRate) -> F64 { step_rate(rate) / (2.0 * hz) }

pub fn meters(length: F64, rate: SampleRate) -> F64 {
  speed_of_sound * length / (2.0 * step_rate(rate))
}

type Turbulence { seed: u32 = 1, level: F64 = 0.0 }

inline fn Turbulence.next(edit self) -> F64 {
  @seed = @seed *% 1_664_525 +% 1_013_904_223
  @level += 0.2 * (F64(i32.wrap(@seed)) * (1.0 / 2_147_483_648.0) - @level)
  @level
}

pub type Instrument {
  steps_per_sample: Int,
  pub readonly pace: Pace,
  breath: Glide,
  lip: Glide,
  turbulence: Turbulence,
  valve: Valve,
  pub readonly voicing: Voicing,
  bore: Bore,
  output: Output,
}

// Makes an instrument with no bore to speak of, for a voice that isn't set up.
pub fn Instrument.new() -> Instrument {
  Instrument {
    steps_per_sample: 0,
    pace: 0.1,
    breath: Glide(0.0),
    lip: Glide(0.5),
    turbulence: Turbulence {},
    valve: Valve(),
    voicing: Voicing(step_rate: 1.0),
    bore: Bore(),
    output: Output(radiation_hz: 1.0, sample_rate: 1.0, step_rate: 1.0),
  }
}

// Makes an instrument of the given layout, at rest.
pub fn Instrument.of(layout: Layout, rate: SampleRate) -> Instrument {
  require layout.count > 0

  // At this pace, a control needs nearly 4 ms to cross its range.
  claim result.pace * F64(rate) <= 251.0

  // A larger instrument has larger openings, which radiate lower sounds.
  middle_length = (layout.vents[0].length * layout.vents[layout.count - 1].length).sqrt()
  middle_hz = step_rate(rate) / (2.0 * middle_length)

  Instrument {
    steps_per_sample: steps_per_sample(rate),
    pace: 1.0 / (glide_time * F64(rate)),
    breath: Glide(0.0),
    lip: Glide(0.5),
    turbulence: Turbulence {},
    valve: Valve(),
    voicing: Voicing(step_rate(rate)),
    bore: Bore.of(layout),
    output: Output(radiation_hz: 1.5 * middle_hz, F64(rate), step_rate(rate)),
  }
}

// The breath, the lip, the key and every finger are within `reach` of where they were before.
pub spec fn Instrument.has_glided(self, before: Instrument, reach: F64) -> Bool {
  @pace == before.pace
    and (@breath.level - before.breath.level).abs() <= reach
    and (@lip.level - before.lip.level).abs() <= reach
    and @bore.register.has_glided(before.bore.register, reach)
    and every at in 0..max_holes { (@bore.cover(at) - before.bore.cover(at)).abs() <= reach }
}

// A broken sensor counts as no breath, so that it can't leave a note sounding. Past the margin, the
// breath catches up with its reading gradually, so that a sensor that wavers there doesn't puff.
fn breath_of(reading: F32) -> Level {
  level = level_of(reading) else 0.0
  if level >= 2.0 * breath_margin { level } else { 2.0 * max(level - breath_margin, 0.0) }
}

pub fn Instrument.aim(edit self, controls: Controls) {
  claim if not (controls.breath.is_finite() and controls.breath > 0.05) { @breath.target == 0.0 }
  claim if 0.1 <= controls.breath <= 1.0 { @breath.target == F64(controls.breath) }
  claim if controls.breath.is_finite() and controls.breath > 1.0 { @breath.target == 1.0 }
  claim if not controls.lip.is_finite() { identical(@lip, old @lip) }
  claim @has_glided(old self, 0.0)

  spec is_key_read = (old @bore).has_key and controls.key.is_finite()
  claim if is_key_read and controls.key <= 0.05 { @bore.register.key.target == 0.0 }
  claim if is_key_read and controls.key >= 0.95 { @bore.register.key.target == 1.0 }
  claim if not is_key_read { identical(@bore.register.key, old @bore.register.key) }

  @breath.aim(breath_of(controls.breath))
  if level_of(controls.lip) is some(lip) { @lip.aim(lip) }
  @bore.aim_fingers(controls.covers)
  @bore.aim_key(controls.key)
  @voicing.aim(@bore.fingered_length())
}

pub fn Instrument.next_sample(edit self) -> F32 {
  claim -0.75 <= result <= 0.75
  claim @has_glided(old self, @pace * 1.001)

  // A note isn't damped until the breath behind it has really gone.
  claim if @breath.level >= 0.05 { @bore.damping == 0.0 }

  @breath.advance(@pace)
  @lip.advance(@pace)
  @bore.fit_breath(@breath.level)
  @bore.fit_lip(@lip.level)
  @bore.move_fingers(@pace)
  @voicing.advance(@pace, F64(@steps_per_sample))
  if @bore.has_key {
    @bore.move_key(@pace, @breath.level, @lip.level)
    @output.fit_key(@bore.register.key.level)
  }

  breath = @breath.level
  embouchure = Embouchure(breath, @lip.level)
  for _ in 0..@steps_per_sample {
    mouth = breath + (hiss * breath + hiss_floor) * @turbulence.next()
    arriving = @voicing.receive(@bore.receive())
    from_reed = @valve.reflect(embouchure, mouth, arriving)
    @voicing.feel(arriving + from_reed)
    @output.radiate(@bore.send(from_reed))
  }

  @output.sample()
}

// The rest says what `aim` and `next_sample` do as values, for claims to name.

pub data Played { instrument: Instrument, sample: F32 }

pub fn Instrument.aimed_at(self, controls: Controls) -> Instrument {
  var instrument = copy self
  instrument.aim(controls)
  instrument
}

pub fn Instrument.played(self) -> Played {
  claim never panics
  claim terminates

  var instrument = copy self
  sample = instrument.next_sample()
  Played { instrument, sample }
}

pub spec fn Instrument.after(self, samples: Int) -> Instrument {
  if samples <= 0 { self } else { @after(samples - 1).played().instrument }
}

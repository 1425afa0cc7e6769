// A reed instrument's voice for C firmware. Set a Voice up for a scale, and then ask it for one
// block of samples at a time, with the latest readings of the sensors.

// A panic would stop the firmware.
must not panic

import ./model/bore { max_notes }
import ./model/honesty { has_first_reason, is_honest }
import ./model/instrument { Controls, Instrument, SampleRate }
import ./model/listening { fingering }
import ./model/report { Note }
import ./model/tuner { tune }
import ./model/volume { Decibels, Volume, amplified }

// Why a voice couldn't be set up. An Int is the position of the note in the scale.
pub type Problem =
  | bad_sample_rate
  | empty_scale
  | too_many_notes
  | bad_pitch(Int)
  | not_rising(Int)
  // The lower register has to have from half of the scale's notes to all of them.
  | bad_lower_count

// What became of a scale.
pub data Tuning {
  unreachable_count: Int,
  // One for each note of the scale, in order. The rest are `not_in_scale`.
  notes: [Note; max_notes],
}

// It owns no memory, so C can keep it anywhere and needn't free it.
pub type Voice { instrument: Instrument, is_playable: Bool, volume: Volume }

// Makes a voice, which is silent until it's set up. Its volume is 0.
export fn Voice.new() -> Voice {
  claim result.volume.is_neutral()

  Voice { instrument: Instrument(), is_playable: false, volume: Volume() }
}

spec fn is_usable(sample_rate: Int, scale: [F64]) -> Bool {
  8000 <= sample_rate <= 192_000
    and 1 <= scale.size <= 64
    and scale.all(hz => hz.is_finite() and hz > 0.0)
    and every at in 1..scale.size { scale[at - 1] < scale[at] }
}

// Places the holes for a scale, which is a rising list of pitches in hertz, and leaves the voice at
// rest. It plays and listens to each note, which is too slow for an audio callback.
export fn Voice.set_up(edit self, sample_rate: Int, scale: [F64]) -> Tuning fails Problem {
  claim succeeds == is_usable(sample_rate, scale)

  // Each note is in tune on the instrument that's left in the voice, or is named as unreachable.
  claim if succeeds {
    every at in 0..scale.size {
      is_honest(result.notes[at], @instrument, Controls.for_note(at), scale[at], sample_rate)
    }
  }

  claim if succeeds {
    every at in scale.size..64 { result.notes[at] is :not_in_scale }
  }

  claim if succeeds {
    result.unreachable_count == result.notes.count(note => note is :unreachable(_))
      and @is_playable == result.notes.any(note => note is :in_tune(_))
  }

  claim if succeeds { @volume.rests_at((old @volume).target_gain()) }
  claim if (old @volume).is_neutral() { @volume.is_neutral() }
  claim if fails { identical(self, old self) }
  claim never allocates
  claim terminates

  @set_up_registers(sample_rate, scale, lower_count: scale.size)
}

// Sets up as `set_up` does, but only the first `lower_count` notes get holes. Note
// `lower_count + j` is fingered like its partner, note j, with the register key down.
export fn Voice.set_up_registers(
  edit self,
  sample_rate: Int,
  scale: [F64],
  lower_count: Int,
) -> Tuning fails Problem {
  claim succeeds == (is_usable(sample_rate, scale) and lower_count <= scale.size <= 2 * lower_count)

  claim if succeeds {
    every at in 0..scale.size {
      is_honest(result.notes[at], @instrument, fingering(at, lower_count), scale[at], sample_rate)
    }
  }

  claim if succeeds {
    every at in lower_count..scale.size {
      has_first_reason(
        result.notes[at],
        scale[at],
        result.notes[at - lower_count],
        scale[at - lower_count],
      )
    }
  }

  claim if succeeds {
    every at in scale.size..64 { result.notes[at] is :not_in_scale }
  }

  claim if succeeds {
    result.unreachable_count == result.notes.count(note => note is :unreachable(_))
      and @is_playable == result.notes.any(note => note is :in_tune(_))
  }

  claim if succeeds { @volume.rests_at((old @volume).target_gain()) }
  claim if (old @volume).is_neutral() { @volume.is_neutral() }
  claim if fails { identical(self, old self) }
  claim never allocates
  claim terminates

  rate = SampleRate.of(sample_rate) else fail :bad_sample_rate
  if scale.is_empty() { fail :empty_scale }
  if scale.size > max_notes { fail :too_many_notes }
  for at, hz in scale {
    if not (hz.is_finite() and hz > 0.0) { fail :bad_pitch(at) }
    if at > 0 and hz <= scale[at - 1] { fail :not_rising(at) }
  }

  if not (scale.size.ceil_div(2) <= lower_count <= scale.size) { fail :bad_lower_count }

  notes = tune(edit @instrument, scale, lower_count, rate)
  @is_playable = notes.any(note => note is :in_tune(_))
  @volume.restart()
  Tuning { unreachable_count: notes.count(note => note is :unreachable(_)), notes }
}

// Sets the volume, from -40 to 12 decibels, which outlasts any setup. It's quick enough for an
// audio callback, and a sounding note glides to it. Returns false for any other value, and changes
// nothing.
export fn Voice.set_volume(edit self, decibels: F64) -> Bool {
  claim result == (-40.0 <= decibels <= 12.0)
  claim result or identical(self, old self)

  // The note goes on untouched, and setting 0 keeps a voice exactly at its first level.
  claim identical(self, Voice { ..old self, volume: @volume })
  claim if decibels == 0.0 and (old @volume).is_neutral() { @volume.is_neutral() }

  claim never allocates
  claim terminates

  @volume.aim(Decibels.of(decibels) else return false)
  true
}

// Fills a block of any size with the next mono samples, as the controls glide to these readings.
export fn Voice.render(edit self, controls: Controls, edit block: [F32]) {
  // The limit is spelled out, so that raising `ceiling` breaks the proof.
  claim every sample in block { -0.75 <= sample <= 0.75 }

  // The firmware gets the very samples that setup would hear, at its volume, wherever the block
  // ends.
  spec aimed = (old @instrument).aimed_at(controls)
  spec start = old @volume
  claim @is_playable == old @is_playable
  claim if @is_playable {
    identical(@instrument, aimed.after(block.size))
      and identical(@volume, start.after(block.size, aimed.pace))
      and every at, sample in block { sample == heard(aimed, start, at) }
  } else {
    every sample in block { sample == 0.0 }
  }

  // Left at 0, the volume changes no sample.
  claim if start.is_neutral() { @volume.is_neutral() }
  claim if start.is_neutral() and @is_playable {
    every at, sample in block { sample == aimed.after(at).played().sample }
  }

  claim never allocates
  claim terminates

  if not @is_playable {
    block.fill(0.0)
    return
  }

  @instrument.aim(controls)
  pace = @instrument.pace
  for at, edit sample in block {
    // The instrument and the block stay in step with playing one sample at a time.
    invariant identical(@instrument, aimed.after(at))
    invariant identical(@volume, start.after(at, pace))
    invariant every done in 0..at { block[done] == heard(aimed, start, done) }
    invariant if start.is_neutral() {
      @volume.is_neutral()
        and every done in 0..at { block[done] == aimed.after(done).played().sample }
    }

    @volume.advance(pace)
    sample = amplified(@instrument.next_sample(), @volume.gain())
  }
}

spec fn heard(instrument: Instrument, start: Volume, at: Int) -> F32 {
  amplified(instrument.after(at).played().sample, start.after(at + 1, instrument.pace).gain())
}

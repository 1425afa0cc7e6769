// Places the holes for a scale, as a maker would: play each note, listen, and move its hole.

import ./bore { Layout, Length, NoteIndex, Vent, max_length, max_notes }
import ./instrument { Controls, Instrument, SampleRate, ideal_length, meters }
import ./pitch { PitchMeter, cents_between }

// A note is in tune if it's within this many cents of the scale's pitch.
export const tolerance_cents = 2.0

// Each round leaves about a twentieth of the error, so two or three are usually enough.
const most_rounds = 8
const last_round_cents = 3.0

// A note that's this far off is a squeak, which moving its hole wouldn't mend.
const squeak_cents = 400.0

// Why a note can't be reached.
pub type Reason =
  // Its bore wouldn't fit in a voice's memory.
  | too_low
  // It's over a quarter of the sample rate, or its bore would be too short to model.
  | too_high
  // Its hole would run into that of the note below.
  | too_close
  // The reed gave no steady tone.
  | no_tone
  // It sounded, but couldn't be brought into tune.
  | out_of_tune

// A note as it was heard on the finished instrument.
pub data Placed {
  hz: F64,
  // How far that is above the scale's pitch.
  cents: F64,
  // The distance from the reed to the note's hole, or for the lowest note to the open end.
  meters: F64,
}

pub type Note = not_in_scale | in_tune(Placed) | unreachable(Reason)

// The tuner's work so far. A note is in the layout unless it has been given up as unreachable.
type Tuner { scale: [F64], rate: SampleRate, lengths: [F64; max_notes], notes: [Note; max_notes] }
  where scale.size <= max_notes
  claim every note in @notes { is_honest(note) }

// A note is only called in tune if what was heard is within 2 cents.
pub spec fn is_honest(note: Note) -> Bool {
  if note is :in_tune(heard) { heard.cents.abs() <= 2.0 } else { true }
}

spec fn Tuner.has_verdict(self, note: Int) -> Bool { @notes[note] is not :not_in_scale }

spec fn has_vent(layout: Layout, note: Int) -> Bool {
  any at in 0..layout.count { layout.vents[at].note == note }
}

spec fn Tuner.is_for_scale(self, layout: Layout) -> Bool {
  every at in 0..layout.count { layout.vents[at].note < @scale.size }
}

// Builds the instrument for a scale, and returns what became of each note. The instrument is only
// playable if some note is in tune.
pub fn tune(edit instrument: Instrument, scale: [F64], rate: SampleRate) -> [Note; max_notes] {
  require scale.size <= max_notes
  claim every note in result { is_honest(note) }
  claim every note in 0..scale.size { result[note] is not :not_in_scale }

  var tuner = Tuner { scale, rate, lengths: [0.0; max_notes], notes: [:not_in_scale; max_notes] }
  for note, hz in scale {
    tuner.lengths[note] = ideal_length(hz, rate)
    if hz > F64(rate) / 4.0 { tuner.notes[note] = :unreachable(:too_high) }
  }

  for _ in 0..most_rounds {
    if tuner.move_holes(edit instrument) <= last_round_cents { break }
  }

  // Giving up a note changes the bore a little, so the others then have to be heard again. That
  // can happen once for each note at most.
  for pass in 0..scale.size + 1 {
    invariant pass == 0 or every note in 0..scale.size { tuner.has_verdict(note) }

    layout = tuner.lay_out()
    if tuner.audition(edit instrument, layout) {
      if layout.count > 0 { instrument = Instrument.of(layout, rate) }
      break
    }
  }

  tuner.notes
}

// Gives each note its vent, from the lowest up, and gives up those that don't fit.
fn Tuner.lay_out(edit self) -> Layout {
  claim @is_for_scale(result)
  claim every note in 0..@scale.size { @has_verdict(note) or has_vent(result, note) }

  var layout = Layout()
  for note in 0..@scale.size {
    if @notes[note] is :unreachable(_) { continue }

    if Length.of(@lengths[note]) is some(length) {
      if not layout.add(Vent { note, length }) { @notes[note] = :unreachable(:too_close) }
    } else {
      @notes[note] = :unreachable(if @lengths[note] > max_length { :too_low } else { :too_high })
    }
  }

  layout
}

// Corrects each note's length by what's heard. Returns the largest correction, in cents.
fn Tuner.move_holes(edit self, edit instrument: Instrument) -> F64 {
  layout = @lay_out()
  var largest = 0.0
  for at in 0..layout.count {
    note = layout.vents[at].note
    if @hear(edit instrument, layout, at, squeak_cents) is some(heard) {
      @lengths[note] *= heard.hz / @scale[note]
      largest = max(largest, heard.cents.abs())
    }
  }

  largest
}

// Records how each note of a layout sounds. Returns false if any had to be given up.
fn Tuner.audition(edit self, edit instrument: Instrument, layout: Layout) -> Bool {
  proved require @is_for_scale(layout)
  claim every note in 0..max_notes {
    if (old self).has_verdict(note) or has_vent(layout, note) { @has_verdict(note) }
  }

  var has_passed = true
  for at in 0..layout.count {
    match @hear(edit instrument, layout, at, tolerance_cents) {
      some(heard) => @notes[layout.vents[at].note] = :in_tune(heard)
      none => has_passed = false
    }
  }

  has_passed
}

// Plays one vent's note from rest. If it isn't within `limit` cents, gives it up and returns none.
fn Tuner.hear(
  edit self,
  edit instrument: Instrument,
  layout: Layout,
  at: NoteIndex,
  limit: F64,
) -> Placed? {
  require at < layout.count, layout.vents[at].note < @scale.size
  claim if result is some(heard) { heard.cents.abs() <= limit }

  note = layout.vents[at].note
  instrument = Instrument.of(layout, @rate)
  hz = listen(edit instrument, note, @scale[note], @rate) else {
    @notes[note] = :unreachable(:no_tone)
    return none
  }

  cents = cents_between(@scale[note], hz)
  if cents.abs() <= limit {
    return Placed { hz, cents, meters: meters(layout.position(at), @rate) }
  }

  @notes[note] = :unreachable(:out_of_tune)
  none
}

// Returns the pitch of the samples that the firmware would get for a note's fingering.
fn listen(
  edit instrument: Instrument,
  note: NoteIndex,
  expected_hz: F64,
  rate: SampleRate,
) -> F64? {
  // The breath and the fingers need a fixed time to arrive, and the tone some cycles to settle.
  period = F64(rate) / expected_hz
  start = 0.06 * F64(rate) + 24.0 * period
  sample_count = try (start + 0.04 * F64(rate) + 12.0 * period).to_int()

  var meter = PitchMeter(period, start)
  instrument.aim(Controls.for_note(note))
  for _ in 0..sample_count { meter.hear(instrument.next_sample()) }
  F64(rate) / try meter.period()
}

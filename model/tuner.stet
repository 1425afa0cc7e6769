// Places the holes for a scale, as a maker would: play each note, listen, and move its hole.

part crowding

import ./bore { Layout, Length, NoteCount, NoteIndex, Vent, max_length, max_notes, min_spacing }
import ./honesty { has_first_reason, is_honest, is_true_report }
import ./instrument { Instrument, SampleRate, ideal_length, meters }
import ./listening { fingered_as, fingering, listen }
import ./output { highest_cutoff_hz }
import ./pitch { cents_between }
import ./report { Note, Placed, Reason, tolerance_cents }

// Each round leaves about a twentieth of the error, so two or three are usually enough.
const most_rounds = 8

// A high note's pitch can stick when its hole is moved a little, so the rounds go on until each
// note has been heard well within the tolerance.
const last_round_cents = 0.75 * tolerance_cents

// A note that's this far off is a squeak, which moving its hole wouldn't mend.
const squeak_cents = 400.0

// An upper note may be this far from three times its partner's pitch.
const twelfth_reach_cents = 120.0

// What the tuner has found out about a note. One that isn't judged yet is still being tuned, or is
// waiting for its stage.
type Verdict = not_judged | in_tune(Placed) | unreachable(Reason)

// Once `tune` is done, the only notes that aren't judged are those past the end of the scale.
fn Verdict.reported(self) -> Note {
  match self {
    :not_judged => :not_in_scale
    :in_tune(heard) => :in_tune(heard)
    :unreachable(reason) => :unreachable(reason)
  }
}

// The tuner's work so far. A note is in the layout unless it has been given up as unreachable.
type Tuner {
  scale: [F64],
  // The notes from here on are the upper register.
  lower_count: NoteCount,
  rate: SampleRate,
  lengths: [F64; max_notes],
  verdicts: [Verdict; max_notes],
} where lower_count <= scale.size <= max_notes and scale.size <= 2 * lower_count
  claim every note in @scale.size..max_notes { @verdicts[note] is :not_judged }

// The lower register is finished first, as if there were no other. Then the upper notes are added,
// and tuned on the same holes.
type Stage = lower | upper

// A stage tunes the notes from its start up to its end. Those before it keep their holes, and those
// after it aren't on the instrument yet.
fn Tuner.start_of(self, stage: Stage) -> NoteCount {
  if stage is :lower { 0 } else { @lower_count }
}

fn Tuner.end_of(self, stage: Stage) -> NoteCount {
  if stage is :lower { @lower_count } else { @scale.size }
}

fn Tuner.notes_left(self) -> Int { @verdicts.count(verdict => verdict is not :unreachable(_)) }

spec fn Tuner.is_given_up(self, note: Int) -> Bool { @verdicts[note] is :unreachable(_) }

// Only a retry gives a note that was given up another chance.
spec fn Tuner.has_revived_none(self, before: Tuner) -> Bool {
  every note in 0..max_notes {
    if before.is_given_up(note) { @is_given_up(note) }
  }
}

spec fn has_vent(layout: Layout, note: Int) -> Bool {
  any at in 0..layout.count { layout.vents[at].note == note }
}

// The layout has a vent for each note that hasn't been given up, and for no other. An upper note's
// vent is its partner's.
spec fn Tuner.is_laid_out(self, layout: Layout, stage: Stage) -> Bool {
  (every at in 0..layout.count {
    layout.vents[at].note < @lower_count and not @is_given_up(layout.vents[at].note)
  })
    and every note in 0..@end_of(stage) {
      @is_given_up(note) or has_vent(layout, fingered_as(note, @lower_count))
    }
}

spec fn Tuner.is_honest_on(self, layout: Layout, note: NoteIndex) -> Bool {
  layout.count > 0
    and note < @scale.size
    and is_honest(
      @verdicts[note].reported(),
      Instrument.of(layout, @rate),
      fingering(note, @lower_count),
      @scale[note],
      @rate,
    )
}

spec fn Tuner.is_honest_about(self, instrument: Instrument, stage: Stage) -> Bool {
  every note in 0..@end_of(stage) {
    is_honest(
      @verdicts[note].reported(),
      instrument,
      fingering(note, @lower_count),
      @scale[note],
      @rate,
    )
  }
}

spec fn Tuner.has_first_reasons(self, stage: Stage) -> Bool {
  every note in @lower_count..@end_of(stage) {
    has_first_reason(
      @verdicts[note].reported(),
      @scale[note],
      @verdicts[note - @lower_count].reported(),
      @scale[note - @lower_count],
    )
  }
}

// Builds the instrument for a scale, and returns what became of each note. The instrument is only
// playable if some note is in tune.
pub fn tune(
  edit instrument: Instrument,
  scale: [F64],
  lower_count: NoteCount,
  rate: SampleRate,
) -> [Note; max_notes] {
  require lower_count <= scale.size <= max_notes, scale.size <= 2 * lower_count
  claim every note in 0..scale.size {
    is_honest(result[note], instrument, fingering(note, lower_count), scale[note], rate)
  }

  claim every note in lower_count..scale.size {
    has_first_reason(
      result[note],
      scale[note],
      result[note - lower_count],
      scale[note - lower_count],
    )
  }

  claim every note in scale.size..max_notes { result[note] is :not_in_scale }

  var tuner = Tuner {
    scale,
    lower_count,
    rate,
    lengths: [0.0; max_notes],
    verdicts: [:not_judged; max_notes],
  }

  tuner.build(edit instrument, :lower)
  tuner.retry_crowded(edit instrument)
  if lower_count < scale.size { tuner.build(edit instrument, :upper) }
  tuner.report()
}

fn Tuner.report(self) -> [Note; max_notes] {
  claim every note in 0..max_notes { identical(result[note], @verdicts[note].reported()) }

  var notes = [Note.not_in_scale; max_notes]
  for note, verdict in @verdicts { notes[note] = verdict.reported() }
  notes
}

// Tunes a stage's notes from the start, and builds an instrument for those that aren't given up.
fn Tuner.build(edit self, edit instrument: Instrument, stage: Stage) {
  claim @is_honest_about(instrument, stage)
  claim @has_first_reasons(stage)
  claim @has_revived_none(old self)

  for note in @start_of(stage)..@end_of(stage) {
    @lengths[note] = ideal_length(@scale[note], @rate)
    if @scale[note] > F64(@rate) / 4.0 { @verdicts[note] = :unreachable(:too_high) }
  }

  // Giving up a note changes the bore, so the others are tuned again before they're judged.
  loop {
    decreases @notes_left()

    tuned_count = @settle(edit instrument, stage)
    layout = @lay_out(stage)
    if @notes_left() == tuned_count and @audition(edit instrument, layout, stage) {
      if layout.count > 0 { instrument = Instrument.of(layout, @rate) }
      return
    }
  }
}

// Gives each note its vent, from the lowest up, and gives up those that don't fit.
fn Tuner.lay_out(edit self, stage: Stage) -> Layout {
  claim @is_laid_out(result, stage)
  claim @has_first_reasons(stage)
  claim @notes_left() <= (old self).notes_left()
  claim @has_revived_none(old self)

  var layout = Layout()
  for note in 0..@lower_count {
    if @verdicts[note] is :unreachable(_) { continue }

    if Length.of(@lengths[note]) is some(length) {
      vent = Vent { note, length, upper_length: @upper_length(note, stage) }
      if not layout.add(vent) { @verdicts[note] = :unreachable(:too_close) }
    } else {
      @verdicts[note] = :unreachable(misfit(@lengths[note]))
    }
  }

  for note in @lower_count..@end_of(stage) {
    if @upper_obstacle(note) is some(reason) { @verdicts[note] = :unreachable(reason) }
  }

  layout
}

// Says what's wrong with a length that no bore can have.
fn misfit(length: F64) -> Reason {
  if length > max_length { :too_low } else { :too_high }
}

fn Tuner.upper_length(self, partner: NoteIndex, stage: Stage) -> Length? {
  note = partner + @lower_count
  if note >= @end_of(stage)
      or @verdicts[note] is :unreachable(_)
      or @upper_obstacle(note) is not none {
    return none
  }

  Length.of(@lengths[note])
}

// Returns the first reason, if any, that rules an upper note out without its being played.
fn Tuner.upper_obstacle(self, note: NoteIndex) -> Reason? {
  require @lower_count <= note < @scale.size

  partner = note - @lower_count
  if @verdicts[partner] is :unreachable(_) { return :no_partner }
  if cents_between(3.0 * @scale[partner], @scale[note]).abs() > twelfth_reach_cents {
    return :not_a_twelfth
  }

  // The output's filter would leave it far quieter than its partner.
  if @scale[note] > highest_cutoff_hz { return :too_high }
  if Length.of(@lengths[note]) is none { misfit(@lengths[note]) } else { none }
}

// Moves the holes until they hardly need it. Returns how many notes the last round's bore had.
fn Tuner.settle(edit self, edit instrument: Instrument, stage: Stage) -> Int {
  claim @notes_left() <= result <= (old self).notes_left()
  claim @has_revived_none(old self)

  var count = @notes_left()
  for _ in 0..most_rounds {
    layout = @lay_out(stage)
    count = @notes_left()
    if @move_holes(edit instrument, layout, stage) <= last_round_cents { break }
  }

  count
}

// Corrects a stage's lengths by what's heard. Returns the largest correction, in cents.
fn Tuner.move_holes(edit self, edit instrument: Instrument, layout: Layout, stage: Stage) -> F64 {
  proved require @is_laid_out(layout, stage)
  claim @notes_left() <= (old self).notes_left()
  claim @has_revived_none(old self)

  var largest = 0.0
  for note in @start_of(stage)..@end_of(stage) {
    if @verdicts[note] is :unreachable(_) { continue }
    if @hear(edit instrument, layout, note, squeak_cents) is some(heard) {
      @lengths[note] *= heard.hz / @scale[note]
      largest = max(largest, heard.cents.abs())
    }
  }

  largest
}

// Records how each note of a layout sounds. Returns false if any had to be given up.
fn Tuner.audition(edit self, edit instrument: Instrument, layout: Layout, stage: Stage) -> Bool {
  proved require @is_laid_out(layout, stage)
  claim result or @notes_left() < (old self).notes_left()
  claim @has_revived_none(old self)
  claim every note in 0..@end_of(stage) { @is_given_up(note) or @is_honest_on(layout, note) }
  claim if result and (old self).has_first_reasons(stage) { @has_first_reasons(stage) }

  var has_passed = true
  for note in 0..@end_of(stage) {
    invariant @notes_left() + (if has_passed { 0 } else { 1 }) <= (old self).notes_left()
    invariant @has_revived_none(old self)
    invariant every done in 0..note { @is_given_up(done) or @is_honest_on(layout, done) }

    if @verdicts[note] is :unreachable(_) { continue }
    match @hear(edit instrument, layout, note, tolerance_cents) {
      some(heard) => @verdicts[note] = :in_tune(heard)
      none => has_passed = false
    }
  }

  has_passed
}

// Plays one note from rest. If it isn't within `limit` cents, gives it up and returns none.
fn Tuner.hear(
  edit self,
  edit instrument: Instrument,
  layout: Layout,
  note: NoteIndex,
  limit: F64,
) -> Placed? {
  require note < @scale.size
  proved require has_vent(layout, fingered_as(note, @lower_count))
  claim every other in 0..max_notes {
    if other == note and result is none {
      @is_given_up(other)
    } else {
      identical(@verdicts[other], old @verdicts[other])
    }
  }

  claim if result is none and not (old self).is_given_up(note) {
    @notes_left() < (old self).notes_left()
  }

  claim if result is not none { identical(@verdicts, old @verdicts) }
  claim if result is some(heard) {
    is_true_report(
      heard,
      Instrument.of(layout, @rate),
      fingering(note, @lower_count),
      @scale[note],
      @rate,
    ) and heard.cents.abs() <= limit
  }

  fingered = fingered_as(note, @lower_count)
  at = layout.vents[..layout.count].find_where(vent => vent.note == fingered)
    else panic("it has a vent")
  instrument = Instrument.of(layout, @rate)
  hz = listen(edit instrument, fingering(note, @lower_count), @scale[note], @rate) else {
    @verdicts[note] = :unreachable(:no_tone)
    return none
  }

  cents = cents_between(@scale[note], hz)
  if cents.abs() <= limit {
    return Placed { hz, cents, meters: meters(layout.position(at), @rate) }
  }

  @verdicts[note] = :unreachable(:out_of_tune)
  none
}

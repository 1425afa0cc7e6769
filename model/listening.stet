// Plays a note as the firmware would, and hears its pitch.

import ./bore { NoteCount, NoteIndex }
import ./instrument { Controls, Instrument, SampleRate }
import ./pitch { PitchMeter }

// Returns the note whose vent sounds this one, which for an upper note is its partner.
pub fn fingered_as(note: NoteIndex, lower_count: NoteCount) -> NoteIndex {
  if note < lower_count { note } else { note - lower_count }
}

// Returns the readings that a note of either register is tuned for.
pub fn fingering(note: NoteIndex, lower_count: NoteCount) -> Controls {
  spec open_holes = if note < lower_count { note } else { note - lower_count }
  claim result.breath == 0.5 and result.lip == 0.5
  claim result.key == if note < lower_count { 0.0 } else { 1.0 }
  claim every hole, cover in result.covers {
    cover == if hole < open_holes { 0.0 } else { 1.0 }
  }

  key: F32 = if note < lower_count { 0.0 } else { 1.0 }
  Controls { ..Controls.for_note(fingered_as(note, lower_count)), key }
}

// Returns the pitch of the samples that the firmware would get for a note's fingering.
pub fn listen(
  edit instrument: Instrument,
  controls: Controls,
  expected_hz: F64,
  rate: SampleRate,
) -> F64? {
  instrument.aim(controls)
  hz = measure(edit instrument, expected_hz, rate)

  // A note that began with a squeak was still being brought back, so it's given longer to settle.
  if instrument.voicing.has_stepped_in { measure(edit instrument, expected_hz, rate) } else { hz }
}

// Plays on, and returns the pitch once it has had time to settle.
fn measure(edit instrument: Instrument, expected_hz: F64, rate: SampleRate) -> F64? {
  // The breath and the fingers need a fixed time to arrive, and the tone some cycles to settle.
  period = F64(rate) / expected_hz
  start = 0.06 * F64(rate) + 24.0 * period
  sample_count = try (start + 0.04 * F64(rate) + 12.0 * period).to_int()

  var meter = PitchMeter(period, start)
  for _ in 0..sample_count { meter.hear(instrument.next_sample()) }
  F64(rate) / try meter.period()
}

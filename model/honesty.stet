// What makes setup's report honest. Only claims use these.

import ./instrument { Controls, Instrument, SampleRate }
import ./listening { listen }
import ./report { Note, Placed }

// A report gives the pitch that an instrument sounds for a note's fingering, and how far that is
// from the pitch that was wanted.
pub spec fn is_true_report(
  report: Placed,
  instrument: Instrument,
  controls: Controls,
  wanted_hz: F64,
  rate: SampleRate,
) -> Bool {
  pitch_of(instrument, controls, wanted_hz, rate) == report.hz
    and report.cents == 1200.0 * (report.hz / wanted_hz).log2()
}

// The note is reported as unreachable, or else the instrument plays it within 2 cents, as reported.
pub spec fn is_honest(
  verdict: Note,
  instrument: Instrument,
  controls: Controls,
  wanted_hz: F64,
  rate: SampleRate,
) -> Bool {
  match verdict {
    :in_tune(report) =>
      is_true_report(report, instrument, controls, wanted_hz, rate) and report.cents.abs() <= 2.0
    :unreachable(_) => true
    :not_in_scale => false
  }
}

// An upper note to which one of its own two reasons applies is given the first that does.
pub spec fn has_first_reason(verdict: Note, hz: F64, partner: Note, partner_hz: F64) -> Bool {
  is_far = (1200.0 * (hz / (3.0 * partner_hz)).log2()).abs() > 120.0
  if partner is :unreachable(_) { return verdict is :unreachable(:no_partner) }
  not is_far or verdict is :unreachable(:not_a_twelfth)
}

// What `listen` would hear. Only claims call this, as the copy is too large for a small stack.
fn pitch_of(
  instrument: Instrument,
  controls: Controls,
  expected_hz: F64,
  rate: SampleRate,
) -> F64? {
  claim never panics
  claim terminates

  var played = copy instrument
  listen(edit played, controls, expected_hz, rate)
}

import ./bore { Length, Vent }
import ./pitch { PitchMeter, cents_between }

const rate = 48_000

// Returns an untuned instrument with one hole, for A3 and B3.
fn two_notes() -> Instrument {
  var layout = Layout()
  for note, hz in [220.0, 246.94] {
    expect layout.add(Vent { note, length: ideal_length(hz, rate) })
  }

  Instrument.of(layout, rate)
}

data Heard { hz: F64?, peak: F32 }

// Plays for 0.4 s, and returns what the last 0.1 s sounded like.
fn Instrument.play(edit self, controls: Controls) -> Heard {
  var meter = PitchMeter(expected_period: 200.0, start: 0.3 * F64(rate)), peak = F32(0.0)
  @aim(controls)
  for at in 0..rate * 4 / 10 {
    sample = @next_sample()
    meter.hear(sample)
    if at >= rate * 3 / 10 { peak = max(peak, sample.abs()) }
  }

  Heard { hz: meter.period().map(period => F64(rate) / period), peak }
}

fn blowing(breath: F32) -> Controls { Controls { ..Controls.for_note(0), breath } }

test "each fingering sounds near the pitch of its length" {
  var instrument = two_notes()
  (note, hz) = each((0, 220.0), (1, 246.94))
  expect instrument.play(Controls.for_note(note)).hz is some(heard)
    and cents_between(hz, heard).abs() < 10.0
}

test "the reed needs some breath to speak, and then swells with it" {
  var instrument = two_notes()
  expect instrument.play(blowing(0.0)).peak == 0.0
  expect instrument.play(blowing(each(0.03, 0.07))).hz is none

  var last = F32(0.01)
  for breath in [F32(0.15), 0.3, 0.6, 1.0] {
    peak = instrument.play(blowing(breath)).peak
    expect peak > 1.4 * last
    last = peak
  }

  expect last < 0.55
}

test "the breath rises with its reading, and has no step at the sensor's margin" {
  for thousandths in 0..1000 {
    rise = breath_of(F32(thousandths + 1) / 1000.0) - breath_of(F32(thousandths) / 1000.0)
    expect 0.0 <= rise < 0.0021
  }
}

test "the note dies away when the breath stops, or its sensor breaks" {
  var instrument = two_notes()
  expect instrument.play(blowing(1.0)).peak > 0.1
  expect instrument.play(blowing(each(0.0, -5.0, F32.nan(), F32.infinity()))).peak < 1e-5
}

test "a finger doesn't thump in a rest, although the breath sensor doesn't quite fall to zero" {
  var layout = Layout()
  for note, hz in [32.7, 65.4] {
    expect layout.add(Vent { note, length: ideal_length(hz, rate) })
  }

  var instrument = Instrument.of(layout, rate)
  _ = instrument.play(blowing(1.0))
  loud = instrument.play(Controls { ..Controls.for_note(1), breath: 1.0 }).peak
  _ = instrument.play(Controls { ..Controls.for_note(1), breath: 0.05 })
  instrument.aim(blowing(0.05))
  for _ in 0..rate / 10 { expect instrument.next_sample().abs() < loud / 1000.0 }
}

test "a slack lip flattens the note, and a tight one sharpens it" {
  var instrument = two_notes()
  (lip, low, high) = each((F32(0.0), -45.0, -25.0), (1.0, 25.0, 45.0))
  neutral = instrument.play(Controls.for_note(1))
  bent = instrument.play(Controls { ..Controls.for_note(1), lip })
  expect neutral.hz is some(from) and bent.hz is some(to) and low < cents_between(from, to) < high
}

test "a broken lip or finger sensor leaves the note as it was" {
  var instrument = two_notes()
  before = instrument.play(Controls { ..Controls.for_note(each(0, 1)), lip: 0.9 })
  after = instrument.play(Controls { breath: 0.5, lip: F32.nan(), covers: [F32.nan(); max_holes] })
  expect before.hz is some(first)
    and after.hz is some(second)
    and cents_between(first, second).abs() < 0.2
}

// Returns those two notes with an upper one for the first, which is well short of a twelfth.
fn with_upper_note() -> Instrument {
  var layout = Layout()
  upper_length = Length.of(ideal_length(630.0, rate))
  expect layout.add(Vent { note: 0, length: ideal_length(220.0, rate), upper_length })
  expect layout.add(Vent { note: 1, length: ideal_length(246.94, rate) })
  Instrument.of(layout, rate)
}

test "the key overblows to the upper note, or else to the twelfth, and comes back down" {
  var instrument = with_upper_note()
  (note, lower, upper) = each((0, 220.0, 630.0), (1, 246.94, 740.82))
  for (key, hz) in [(F32(0.0), lower), (F32(1.0), upper), (F32(0.0), lower)] {
    expect instrument.play(Controls { ..Controls.for_note(note), key }).hz is some(heard)
      and cents_between(hz, heard).abs() < 10.0
  }
}

test "a key that's up, or that has no upper note, changes no sample" {
  var plain = two_notes(), keyed = with_upper_note()
  plain.aim(Controls { ..Controls.for_note(1), key: 1.0 })
  keyed.aim(Controls { ..Controls.for_note(1), key: 0.05 })
  for _ in 0..rate / 5 { expect keyed.next_sample() == plain.next_sample() }
}

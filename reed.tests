import ./model/bore { max_holes }

const triad: List<F64> = [440.0, 550.0, 660.0]

fn voice_for(scale: [F64]) -> Voice {
  var voice = Voice()
  _ = voice.set_up(48_000, scale)
  voice
}

fn Voice.play(edit self, controls: Controls, size: Size) -> List<F32> {
  var block = List.filled(size, F32(9.0))
  @render(controls, edit block)
  block
}

test "a voice with no playable note is silent" {
  var voice = Voice()
  expect voice.play(Controls.for_note(0), 500).all(sample => sample == 0.0)

  _ = voice.set_up(48_000, triad)
  expect voice.play(Controls.for_note(0), 4000).any(sample => sample > 0.05)

  expect voice.set_up(48_000, [1.0, 40_000.0]).unreachable_count == 2
  expect voice.play(Controls.for_note(0), 500).all(sample => sample == 0.0)
}

test "a voice that has just been set up makes no sound until she blows" {
  var voice = voice_for(triad)
  resting = Controls { ..Controls.for_note(each(0..3)), breath: 0.0 }
  expect voice.play(resting, 4000).all(sample => sample == 0.0)
}

test "a bad setup is refused, and leaves the voice as it was" {
  var voice = voice_for(triad)
  before = voice
  expect voice.set_up(each(0, 7999, 192_001), triad) fails :bad_sample_rate
  expect voice.set_up(48_000, []) fails :empty_scale
  expect voice.set_up(48_000, List.filled_by(65, i => 100.0 + F64(i))) fails :too_many_notes
  for hz in [0.0, -1.0, F64.nan(), F64.infinity()] {
    expect voice.set_up(48_000, [220.0, hz]) fails :bad_pitch(1)
  }

  expect voice.set_up(48_000, [220.0, 330.0, 330.0]) fails :not_rising(2)
  expect voice.set_up(48_000, [220.0, 110.0]) fails :not_rising(1)
  expect voice == before
}

test "the sound doesn't depend on how it's cut into blocks" {
  var whole = voice_for(triad), cut = copy whole, joined = List<F32>()
  for size in [0, 1, 63, 1000, 0, 1936] { joined.append(cut.play(Controls.for_note(1), size)) }
  expect joined == whole.play(Controls.for_note(1), 3000)
}

test "setting up again leaves nothing of the earlier scale or sound" {
  var used = voice_for([110.0, 120.0, 130.0, 140.0]), fresh = voice_for(triad)
  _ = used.play(Controls { ..Controls.for_note(3), breath: 1.0, lip: 0.1 }, 3000)
  _ = used.set_up(48_000, triad)
  expect used == fresh
  expect used.play(Controls.for_note(1), 3000) == fresh.play(Controls.for_note(1), 3000)
}

test "an unreachable note has no hole, and the others keep their fingers" {
  var gapped = voice_for([5.0, 440.0, 440.1, 660.0]), plain = voice_for([440.0, 660.0])
  (fingered, sounded) = each((0, 0), (1, 0), (2, 0), (3, 1))
  expect gapped.play(Controls.for_note(fingered), 3000)
    == plain.play(Controls.for_note(sounded), 3000)
}

type Reading { breath: F32, lip: F32, covers: [F32; 2], size: u8 }

test "no readings drive the sound up to the ceiling" (readings: List<Reading>) {
  var voice = voice_for(triad), covers = [F32(1.0); max_holes]
  _ = voice.play(Controls { ..Controls.for_note(0), breath: 1.0 }, 2000)
  for reading in readings {
    covers[..2].copy_from(reading.covers)
    controls = Controls { breath: reading.breath, lip: reading.lip, covers }
    expect voice.play(controls, reading.size).all(sample => sample.abs() < 0.75)
  }
}

const six_notes: List<F64> = [200.0, 225.0, 250.0, 600.0, 730.0, 760.0]

test "a bad size for the lower register is refused last, and the note goes on" {
  var voice = voice_for(triad)
  _ = voice.play(Controls.for_note(1), 3000)
  var untouched = copy voice
  for lower_count in [Int.min_value(), -1, 0, 2, 7, Int.max_value()] {
    expect voice.set_up_registers(48_000, six_notes, lower_count) fails :bad_lower_count
  }

  expect voice.set_up_registers(48_000, triad, 1) fails :bad_lower_count
  expect voice.set_up_registers(7999, six_notes, 0) fails :bad_sample_rate
  expect voice.set_up_registers(48_000, [], 1) fails :empty_scale
  expect voice.set_up_registers(48_000, [220.0, 110.0], 0) fails :not_rising(1)
  expect voice.play(Controls.for_note(1), 3000) == untouched.play(Controls.for_note(1), 3000)
}

test "with no upper note in reach, it's the plain voice whatever the key reads" {
  lower_count = each(4, 6)
  var keyed = Voice(), plain = Voice()
  tuning = keyed.set_up_registers(48_000, six_notes, lower_count)
  expected = plain.set_up(48_000, six_notes[..lower_count])
  expect tuning.unreachable_count == 6 - lower_count
  expect tuning.notes[..lower_count] == expected.notes[..lower_count]
  for key in [F32(1.0), 0.5, F32.nan(), 0.0] {
    expect keyed.play(Controls { ..Controls.for_note(1), key }, 2000)
      == plain.play(Controls.for_note(1), 2000)
  }
}

fn voice_at(decibels: F64) -> Voice {
  var voice = Voice()
  expect voice.set_volume(decibels)
  _ = voice.set_up(48_000, triad)
  voice
}

test "a bad volume is refused, and the note goes on" {
  var voice = voice_at(-6.0)
  _ = voice.play(Controls.for_note(1), 3000)
  var untouched = copy voice
  for decibels in [12.01, -40.01, 12.000000000000002, F64.nan(), F64.infinity(), -F64.infinity()] {
    expect not voice.set_volume(decibels)
    expect voice.play(Controls.for_note(1), 500) == untouched.play(Controls.for_note(1), 500)
  }
}

test "a volume of 0 leaves the instrument's own samples" {
  var voice = voice_for(triad)
  hardest = Controls { ..Controls.for_note(2), breath: 1.0 }
  var instrument = voice.instrument.aimed_at(hardest)
  for decibels in [0.0, -0.0, 0.0] {
    for sample in voice.play(hardest, 2000) {
      expect sample.bits() == instrument.next_sample().bits()
    }

    expect voice.set_volume(decibels)
  }
}

test "setting the same volume before every block changes no sample, even as it glides" {
  decibels = each(-40.0, 12.0)
  var whole = voice_for(triad)
  _ = whole.play(Controls.for_note(1), 3000)
  var cut = copy whole, joined = List<F32>()
  for size in [0, 1, 63, 1000, 0, 3936, 1000] {
    expect cut.set_volume(decibels)
    joined.append(cut.play(Controls.for_note(1), size))
  }

  expect whole.set_volume(decibels)
  expect joined == whole.play(Controls.for_note(1), 6000)
}

test "a refused setup lets the volume glide on, and an accepted one takes it straight there" {
  var voice = voice_at(12.0)
  _ = voice.play(Controls.for_note(1), 3000)
  expect voice.set_volume(-40.0)
  _ = voice.play(Controls.for_note(1), each(0, 100))
  before = voice
  expect voice.set_up(7999, triad) fails :bad_sample_rate
  expect voice == before

  _ = voice.set_up(48_000, triad)
  expect voice == voice_at(-40.0)
}

test "a volume that's set just after setup applies from the first sample too" {
  var voice = voice_at(12.0)
  _ = voice.play(Controls.for_note(1), 0)
  expect voice.set_volume(-40.0)
  var quiet = voice_at(-40.0)
  expect voice.play(Controls.for_note(1), 3000) == quiet.play(Controls.for_note(1), 3000)
}

test "a voice with no playable note is silent at any volume, and keeps it" {
  var voice = Voice()
  _ = voice.set_up(48_000, [1.0])
  expect voice.set_volume(12.0)
  expect voice.play(Controls.for_note(0), 500).all(sample => sample == 0.0)
  _ = voice.set_up(48_000, triad)
  expect voice == voice_at(12.0)
}

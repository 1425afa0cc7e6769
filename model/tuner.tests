fn tuned(scale: [F64], rate: SampleRate = 48_000) -> List<Note> {
  tuned_in_registers(scale, scale.size, rate)
}

fn tuned_in_registers(
  scale: [F64],
  lower_count: NoteCount,
  rate: SampleRate = 48_000,
) -> List<Note> {
  var instrument = Instrument()
  notes = tune(edit instrument, scale, lower_count, rate)
  expect notes[scale.size..].all(note => note is :not_in_scale)
  copy notes[..scale.size]
}

fn placed(note: Note) -> Placed {
  :in_tune(place) = note else panic("{note}")
  place
}

test "an uneven scale is brought well within the tolerance, with its holes in order" {
  scale = [440.0, 446.0, 587.0, 600.0, 1320.0]
  places = tuned(scale, each(8000, 44_100, 192_000)).map(placed)
  for note, place in places {
    expect (place.hz / scale[note]).is_near(1.0, 0.0003)
    expect note == 0 or place.meters < places[note - 1].meters
  }
}

test "the bore is about a quarter of the lowest note's wavelength" {
  expect placed(tuned([343.0])[0]).meters.is_near(0.25, 0.003)
}

test "a hole is a little nearer the reed than an open end for its note would be" {
  expect (placed(tuned([300.0, 343.0])[1]).meters / placed(tuned([343.0])[0]).meters).is_near(
    0.98,
    0.01,
  )
}

test "the limits of a scale are where NOTES.md says" {
  (rate, within, beyond, reason) = each(
    (48_000, 13.0, 12.0, Reason.too_low),
    (192_000, 25.5, 25.0, :too_low),
    (8000, 1990.0, 2001.0, :too_high),
    (48_000, 9500.0, 11_900.0, :too_high),
  )

  expect tuned([within], rate)[0] is :in_tune(_)
  expect tuned([beyond], rate)[0] == :unreachable(reason)
}

test "two notes at 440 Hz have to be about 17 cents apart" {
  expect tuned([440.0, 445.0])[1] is :in_tune(_)
  expect tuned([440.0, 443.8])[1] == :unreachable(:too_close)
}

test "unreachable notes are named, and the others are still tuned" {
  notes = tuned([5.0, 440.0, 440.5, 660.0, 13_000.0])
  expect notes[0] == :unreachable(:too_low)
  expect notes[1] is :in_tune(_)
  expect notes[2] == :unreachable(:too_close)
  expect notes[3] is :in_tune(_)
  expect notes[4] == :unreachable(:too_high)
}

test "a note that's only just too high doesn't cost the others their places" {
  notes = tuned([1046.5, 2093.0, 4186.0, 10_488.0])
  expect notes[3] == :unreachable(:too_high)
  expect notes[..3].all(note => note is :in_tune(_))
}

test "a note isn't too close to one that has no hole" {
  notes = tuned([1866.21, 1946.19, 2028.1])
  expect notes[1] == :unreachable(:too_close)
  expect notes[2] is :in_tune(_)
}

test "a note isn't too close to one that loses its hole while others get another try" {
  (rate, scale) = each(
    (44_100, [513.03, 519.43, 525.94, 529.60, 536.40]),
    (48_000, [2283.67, 2404.20, 2537.75, 2652.98, 2815.91]),
  )

  notes = tuned(scale, rate)
  expect notes[1] is :in_tune(_) or notes[2] is :in_tune(_)
  expect notes.count(note => note is :in_tune(_)) >= 3
}

test "that scale's three notes with room are all reached by themselves" {
  expect tuned([513.03, 525.94, 536.40], 44_100).all(note => note is :in_tune(_))
}

test "a note whose pitch sticks for a round is still brought into tune" {
  expect tuned([4905.7], 44_100)[0] is :in_tune(_)
}

test "a scale may have no note in reach" {
  expect tuned([1e-300, 1e300]) == [:unreachable(:too_low), :unreachable(:too_high)]
}

test "the audition goes by the sound, and gives up a note whose bore is wrong" {
  (bore_hz, reason) = each((111.0, Reason.out_of_tune), (330.0, :out_of_tune), (9000.0, :no_tone))
  scale = [110.0]
  lengths = [ideal_length(bore_hz, 48_000); max_notes]
  var tuner = Tuner {
    scale,
    lower_count: 1,
    rate: 48_000,
    lengths,
    verdicts: [:not_judged; max_notes],
  }

  var instrument = Instrument()
  layout = tuner.lay_out(:lower)
  expect not tuner.audition(edit instrument, layout, :lower)
  expect tuner.verdicts[0] == :unreachable(reason)
}

test "an upper note is tuned to the scale's pitch, on its partner's hole" {
  scale = [200.0, 225.0, 250.0, 600.0, each(630.0, 720.0, 723.4), 760.0]
  notes = tuned_in_registers(scale, 3)
  expect notes[..3] == tuned(scale[..3])
  for note in 3..6 {
    expect (placed(notes[note]).hz / scale[note]).is_near(1.0, 0.0003)
    expect placed(notes[note]).meters == placed(notes[note - 3]).meters
  }
}

test "an upper note that's over 120 cents from the twelfth is given up" {
  notes = tuned_in_registers([200.0, 225.0, 250.0, 600.0, each(629.7, 723.5, 730.0), 760.0], 3)
  expect notes[4] == :unreachable(:not_a_twelfth)
  expect notes.count(note => note is :in_tune(_)) == 5
}

test "an upper note with no partner says so, although it's no twelfth either" {
  notes = tuned_in_registers([5.0, 220.0, 247.0, 400.0, 660.0, 741.0], 3)
  expect notes[0] == :unreachable(:too_low) and notes[3] == :unreachable(:no_partner)
  expect notes.count(note => note is :in_tune(_)) == 4
}

test "an upper note is only called too high if neither of its own reasons applies" {
  (partner, upper, rate, reason) = each(
    (2100.0, 6300.0, 8000, Reason.no_partner),
    (700.0, 3000.0, 8000, :not_a_twelfth),
    (700.0, 2100.0, 8000, :too_high),
    (4600.0, 13_800.0, 192_000, :too_high),
    (3950.0, 11_850.0, 48_000, :too_high),
  )

  expect tuned_in_registers([partner, upper], 1, rate)[1] == :unreachable(reason)
}

test "an upper note has no hole of its own to be crowded out" {
  notes = tuned_in_registers([1000.0, 1059.5, 2999.0, 3000.0, 3001.0], 3)
  expect notes.all(note => note is :in_tune(_))
}

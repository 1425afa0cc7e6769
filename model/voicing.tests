import math { tau }

const step_rate = 96_000.0
const length = 100.0

// Plays a harmonic of the note for some of the note's cycles, one step to a sample. Returns the
// most that the voicing changed a wave by in the last cycle, as a share of the wave's height.
fn Voicing.play(edit self, harmonic: F64, cycles: Int, height: F64 = 0.2) -> F64 {
  var change = 0.0
  for _ in 0..cycles {
    change = 0.0
    for step in 0..200 {
      wave = height * (tau * harmonic * F64(step) / (2.0 * length)).sin()
      @advance(pace: 0.0026, steps: 1.0)
      change = max(change, (@receive(wave) - wave).abs() / height)
      @feel(wave)
    }
  }

  change
}

fn voicing_for(fingered: F64?) -> Voicing {
  var voicing = Voicing(step_rate)
  voicing.aim(fingered)
  voicing
}

test "the note itself, a hiss, and a squeak from a leak are all left alone" {
  (fingered, harmonic, height) =
    each((some(length), 1.0, 0.2), (length, 7.0, 0.02), (none, 3.0, 0.2))
  var voicing = voicing_for(fingered)
  for _ in 0..100 { expect voicing.play(harmonic, cycles: 1, height) == 0.0 }
}

test "a squeak is left alone at first, and then damped until the note is back" {
  harmonic = each(2.0, 3.0, 5.0)
  var voicing = voicing_for(length)
  expect voicing.play(harmonic, cycles: 26) == 0.0
  expect voicing.play(harmonic, cycles: 20) > 0.4

  // The note passes as it is even before it's let go.
  expect voicing.play(1.0, cycles: 8) < 1e-6 and voicing.grip.level > 0.99
  expect voicing.play(1.0, cycles: 50) == 0.0
}

test "a new fingering lets go of a squeak" {
  var voicing = voicing_for(length)
  expect voicing.play(3.0, cycles: 50) > 0.4
  voicing.aim(each(none, some(length / 3.0)))
  expect voicing.play(3.0, cycles: 40) == 0.0 and voicing.grip.level == 0.0
}

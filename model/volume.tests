// The instrument's pace at 8,000 samples a second.
const pace = 1.0 / 32.0

fn playing_at(decibels: Decibels) -> Volume {
  var volume = Volume()
  volume.aim(decibels)
  volume.advance(pace)
  volume
}

test "the series gives the gain that `pow` does" {
  for hundredths in -4000..=1200 {
    decibels = F64(hundredths) / 100.0
    expect (gain_of(decibels) / 10.0.pow(decibels / 20.0)).is_near(1.0, 2e-8)
  }
}

test "a soft note gains the volume's decibels, from the first sample" {
  for tenths in -400..=120 {
    var volume = Volume()
    volume.aim(F64(tenths) / 10.0)
    gained = 20.0 * (F64(amplified(0.1, volume.gain())) / 0.1).log10()
    expect gained.is_near(F64(tenths) / 10.0, 1e-5)
  }
}

test "a new volume starts gently, never turns back, and has arrived in 100 ms" {
  from = each(-40.0, 0.0, 12.0)
  to = each(-40.0, 0.0, 12.0)
  var volume = playing_at(from)
  volume.aim(to)
  for at in 0..800 {
    before = volume.gain()
    volume.advance(pace)
    step = volume.gain() - before
    expect step.abs() < if at == 0 { 0.005 } else { 0.05 }
    expect step * (to - from) >= 0.0
  }

  expect volume == playing_at(to)
}

test "a larger sample or a higher gain is always louder, and stays under the ceiling" {
  for twentieths in 1..80 {
    gain = F64(twentieths) / 20.0
    for hundredths in 1..75 {
      sample = F32(hundredths) / 100.0
      heard = amplified(sample, gain)
      expect heard < amplified(F32(hundredths + 1) / 100.0, gain) <= 0.75
      expect heard < amplified(sample, F64(twentieths + 1) / 20.0)
      expect amplified(-sample, gain) == -heard
    }
  }
}

test "rounding off has no corner at the knee, and no step as the gain passes 1" {
  expect rounded_off(knee + 1e-4, 4.0).is_near(knee + 1e-4, 1e-7)
  expect F64(amplified(0.7, 1.000001)).is_near(0.7, 1e-6)
}

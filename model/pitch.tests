import random

// Returns what a meter that expects a period of 100 makes of a sound.
fn period_of(sound: fn(F64) -> F64) -> F64? {
  var meter = PitchMeter(expected_period: 100.0, start: 500.0)
  for at in 0..3000 { meter.hear(F32(sound(F64(at)))) }
  meter.period()
}

fn reedy(phase: F64) -> F64 {
  0.1 * ((tau * phase).sin() - (3.0 * tau * phase).sin() + 0.5 * (5.0 * tau * phase).sin())
}

test "a bright tone is measured to a tenth of a cent, even if it isn't the expected one" {
  period = each(100.0, 97.31, 33.4, 201.7)
  measured = period_of(at => reedy(at / period)) else panic("no tone")
  expect cents_between(period, measured).abs() < 0.1
}

test "silence, a faint tone, noise and a siren have no pitch" {
  var rng = random.new(1)
  expect period_of(_ => 0.0) is none
  expect period_of(at => 0.001 * reedy(at / 100.0)) is none
  expect period_of(_ => rng.float() - 0.5) is none
  expect period_of(at => reedy(at / 100.0 + (at / 1500.0).powi(2))) is none
}

expect cents_between(220.0, 440.0) == 1200.0

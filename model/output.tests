// Returns the peak sample for a flow that's a cosine, once the filters have settled.
fn peak_for(hz: F64, amplitude: F64) -> F32 {
  var output = Output(radiation_hz: 300.0, sample_rate: 16_000.0, step_rate: 96_000.0)
  var peak = F32(0.0)
  for step in 0..9600 {
    output.radiate(amplitude * (tau * hz * F64(step) / 96_000.0).cos())
    if step > 4800 { peak = max(peak, output.sample().abs()) }
  }

  peak
}

test "a steady flow is silent, and a tone is heard" {
  expect peak_for(0.0, 1.0) == 0.0
  expect F64(peak_for(2000.0, 1.0)).is_near(gain, 0.02)
}

test "a tone that would fold down into the notes' range is 30 dB quieter" {
  expect F64(peak_for(13_000.0, 1.0)) < gain / 31.6
}

test "nonsense from the model is limited or silenced" {
  expect peak_for(2000.0, 1e200) == 0.75
  expect peak_for(2000.0, F64.nan()) == 0.0
}

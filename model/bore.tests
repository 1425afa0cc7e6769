import math { pi }

fn layout_of(lengths: [F64]) -> Layout {
  var layout = Layout()
  for note, length in lengths { expect layout.add(Vent { note, length }) }
  layout
}

fn bore_of(lengths: [F64], covers: [F32]) -> Bore {
  var bore = Bore.of(layout_of(lengths)), readings = [F32(1.0); max_holes]
  readings[..covers.size].copy_from(covers)
  bore.aim_fingers(readings)
  for _ in 0..500 { bore.move_fingers(0.1) }
  bore
}

// Returns how late a wave comes back, which is the length that the reed feels. A hole's drag makes
// that depend on the pitch, so it's measured at the pitch of a bore whose length is `near`.
fn sounding_length(take bore: Bore, near: F64) -> F64 {
  var speed = pi / near, real = 0.0, imaginary = 0.0
  for step in 0..3000 {
    echo = -bore.receive()
    _ = bore.send(if step == 0 { 1.0 } else { 0.0 })
    real += echo * (speed * (F64(step) - near)).cos()
    imaginary += echo * (speed * (F64(step) - near)).sin()
  }

  near + imaginary.atan2(real) / speed
}

test "each fingering sounds the length that its vent was planned for" {
  (covers, expected) =
    each(([F32(1.0), 1.0], 120.0), ([F32(0.0), 1.0], 107.5), ([F32(0.0), 0.0], 100.25))
  expect sounding_length(bore_of([120.0, 107.5, 100.25], covers), expected).is_near(expected, 0.2)
}

test "a half-covered hole sounds halfway between its two lengths" {
  expect sounding_length(bore_of([106.0, 100.0], [0.5]), 103.0).is_near(103.0, 0.2)
}

test "a clean fingering has its note's length, even if its sensors only just say so" {
  (open, sealed) = each((F32(0.0), F32(1.0)), (0.05, 0.95))
  lengths = [120.0, 107.5, 100.25]
  for note, covers in [[sealed, sealed], [open, sealed], [open, open]] {
    expect bore_of(lengths, covers).fingered_length() is some(length)
      and length.is_near(lengths[note], 1e-9)
  }
}

test "a leak, a half hole or a cross fingering has no fingered length" {
  covers = each([F32(1.0), 0.94], [F32(0.06), 1.0], [F32(0.5), 0.0], [F32(1.0), 0.0])
  expect bore_of([120.0, 107.5, 100.25], covers).fingered_length() is none
}

test "with the key down, the fingered length is the upper note's" {
  var layout = Layout()
  expect layout.add(Vent { note: 0, length: 120.0, upper_length: 41.0 })
  expect layout.add(Vent { note: 1, length: 105.0, upper_length: 34.0 })
  (cover, expected) = each((F32(1.0), 41.0), (0.0, 34.0))
  var bore = Bore.of(layout)
  bore.aim_fingers([cover; max_holes])
  bore.aim_key(1.0)
  expect bore.fingered_length() == expected
}

test "a vent is refused if it crowds the last one" {
  var layout = layout_of([100.0])
  expect not layout.add(Vent { note: 1, length: each(99.5, 100.0, 120.0) })
  expect layout.add(Vent { note: 2, length: 98.0 })
  expect layout.count == 2
}

// The plain version of a bore, in which each tube has a ring to itself.
type PlainTube { tube: Tube, ring: Ring<ring_size> = Ring() }

test "tubes that share a ring act as they would with one each, even in the largest bore" {
  lengths = List.filled_by(max_notes, i => max_length - 58.01 * F64(i))
  var bore = bore_of(lengths, [0.0, 1.0, 0.5])
  bore.fit_lip(0.0)
  var holes = bore.sections.map(section => section.hole)
  var tubes = bore.sections.map(section => PlainTube { tube: section.tube })
  tubes.push(PlainTube { tube: bore.barrel })

  for step in 0..9000 {
    var arriving = List<F64>()
    for edit plain in tubes { arriving.push(plain.tube.receive(plain.ring)) }
    expect bore.receive() == round_trip_gain * arriving[max_holes]

    var wave = (F64(step) / 50.0).sin()
    _ = bore.send(wave)
    for at in reverse 0..max_notes {
      edit plain = tubes[at]
      if at == 0 {
        plain.tube.send(edit plain.ring, -wave)
      } else {
        scattered = holes[at - 1].scatter(wave, arriving[at - 1])
        plain.tube.send(edit plain.ring, scattered.to_reed)
        wave = scattered.to_bell
      }

      plain.ring.advance()
    }
  }
}

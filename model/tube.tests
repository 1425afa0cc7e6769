// Sends a pulse into the first of two tubes, and returns what comes out of each.
fn responses(near: F64, far: F64) -> (List<F64>, List<F64>) {
  var ring = Ring<ring_size>(), tube = Tube(near, far, Tube.unused())
  var neighbor = Tube(0.0, 5.5, tube), own = List<F64>(), leaked = List<F64>()
  for step in 0..3 * ring_size {
    own.push(tube.receive(ring))
    leaked.push(neighbor.receive(ring))
    tube.send(edit ring, if step == 0 { 1.0 } else { 0.0 })
    neighbor.send(edit ring, 0.0)
    ring.advance()
  }

  (own, leaked)
}

test "a pulse comes out whole, and late by the tube's length" {
  (near, far) = each((0.0, 1.25), (0.0, 100.37), (300.0, 301.5), (94.0, 100.0), (0.0, 3800.0))
  (own, leaked) = responses(near, far)

  var total = 0.0, arrival = 0.0
  for step, wave in own {
    total += wave
    arrival += F64(step) * wave
  }

  expect own.all(wave => wave >= 0.0)
  expect total.is_near(1.0, 1e-6)
  expect arrival.is_near(far - near, 0.001)
  expect leaked.all(wave => wave == 0.0)
}

test "a damped tube loses its share of a steady wave, until the damping ends" {
  var ring = Ring<ring_size>(), tube = Tube(94.0, 100.0, Tube.unused())
  before = tube
  tube.damp(0.01)
  ring.waves.fill(1.0)
  for _ in 0..200 { _ = tube.receive(ring) }
  expect tube.receive(ring).is_near(1.0 - 0.01 * tube.rest_delay, 1e-9)

  tube.damp(0.0)
  expect tube == Tube { ..before, wall_wave: tube.wall_wave }
}

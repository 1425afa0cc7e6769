fn register_at(reading: F32, node: F64) -> Register {
  var register = Register(node)
  register.aim(reading, node)
  for _ in 0..500 { register.move_key(0.1, 0.5, 1.0) }
  register
}

test "with the key up, the bore's wave reaches the reed untouched" {
  var register = register_at(0.05, 10.0)
  for step in 0..100 {
    expect register.receive(F64(step).sin()) == F64(step).sin()
    register.send(1.0)
  }
}

test "with the key down, the whole wave comes back from the node, upside down" {
  node = each(1.4, 40.25, 1360.0)
  var register = register_at(0.95, node), total = 0.0, delay = 0.0
  for step in 0..6000 {
    echo = -register.receive(0.5)
    register.send(if step == 0 { 1.0 } else { 0.0 })
    total += echo
    delay += echo * F64(step)
  }

  expect total.is_near(1.0, 1e-6) and delay.is_near(node, 1e-3)
}

test "the key stays as it was if its reading is broken, or wavers about half way" {
  (reading, target) = each((F32(0.0), 0.0), (-3.0, 0.0), (1.0, 1.0), (7.0, 1.0))
  var register = register_at(reading, 10.0)
  register.aim(each(F32.nan(), F32.infinity(), -F32.infinity(), 0.45, 0.55), 10.0)
  expect register.key.target == target
}

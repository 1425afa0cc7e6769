fn hole_covered_by(cover: Level) -> Hole {
  var hole = Hole(position: 98.0, length: 100.0, length_below: 106.0)
  hole.aim(cover)
  for _ in 0..1000 { hole.move_finger(0.1) }
  hole
}

test "a covered hole lets waves by, even if its sensor falls a little short" {
  var hole = hole_covered_by(each(1.0, 0.96))
  waves = hole.scatter(0.5, -0.25)
  expect waves.to_bell.is_near(0.5, 1e-12) and waves.to_reed.is_near(-0.25, 1e-12)
  expect waves.outflow.is_near(0.0, 1e-12)
}

test "an open hole turns a slow wave back upside down, as an open end does" {
  var hole = hole_covered_by(0.0)
  for _ in 0..200 { _ = hole.scatter(1.0, 0.0) }
  waves = hole.scatter(1.0, 0.0)
  expect waves.to_reed.is_near(-1.0, 0.01) and waves.outflow.is_near(2.0, 0.02)
}

test "no movement of a finger adds energy" (moves: List<(u8, i8, i8)>) {
  var hole = hole_covered_by(0.5)
  for (cover, a, b) in moves {
    hole.aim(F64(cover) / 255.0)
    (from_reed, from_bell) = (F64(a), F64(b))
    for _ in 0..20 {
      before = from_reed.powi(2) + from_bell.powi(2) + hole.air.powi(2)
      hole.move_finger(0.1)
      waves = hole.scatter(from_reed, from_bell)
      after = waves.to_bell.powi(2) + waves.to_reed.powi(2) + hole.air.powi(2)
      expect after <= before * (1.0 + 1e-12)
    }
  }
}

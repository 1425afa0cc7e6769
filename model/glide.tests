test "a reading outside the range means the nearer end" {
  expect level_of(0.25) == 0.25
  expect level_of(-3.0) == 0.0
  expect level_of(1e30) == 1.0
}

test "a reading that isn't finite means nothing" {
  expect level_of(each(F32.nan(), F32.infinity(), -F32.infinity())) is none
}

test "a glide starts gently, never turns back, and arrives exactly" {
  var glide = Glide(1.0)
  glide.aim(0.0)
  glide.advance(0.01)
  expect 0.9998 < glide.level < 1.0

  for _ in 0..2000 {
    before = glide.level
    glide.advance(0.01)
    expect glide.level <= before
  }

  expect glide.level == 0.0
  expect not glide.is_moving()
}

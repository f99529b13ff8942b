test "every sine and cosine is within two parts in a million" {
  for angle in -100 * degree..=100 * degree {
    radians = (F64(angle) / 1000.0).to_radians()
    expect (F64(sin(angle)) / F64(one) - radians.sin()).abs() < 0.000002
    expect (F64(cos(angle)) / F64(one) - radians.cos()).abs() < 0.000002
  }
}

test "vectors, worked by hand" {
  v = Vector { x: 200, y: -300, z: 600 }
  expect v.length() == 700
  expect v.plus(v.scaled(one / 2)) == Vector { x: 300, y: -450, z: 900 }
  expect Vector { x: one, y: 0, z: 0 }.cross(v) == Vector { x: 0, y: -600, z: -300 }
  expect Vector { x: 0, y: 0, z: one }.cross(v) == Vector { x: 300, y: 200, z: 0 }
}

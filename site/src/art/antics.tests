import ../rules/organs { ByOrgan }

// How far the feet are above the ground, ten times a second for a minute.
fn altitudes(left_wing: Int, right_wing: Int) -> List<F64> {
  body = Body { heat: ByOrgan { left_wing, right_wing, tail: 4, horns: 0, fire: 0, scales: 0 } }
  List.filled_by(600, tenths => nest.y - at_age(body, 6.0 + F64(tenths) / 10.0).feet.y)
}

test "a flyer stays up, a glider comes down, and a walker never leaves the ground" {
  expect altitudes(5, 5).all(altitude => altitude > 150.0)
  expect altitudes(2, 2).any(altitude => altitude > 150.0)
  expect altitudes(2, 2).any(altitude => altitude < 5.0)
  expect altitudes(9, 0).all(altitude => altitude < 5.0)
}

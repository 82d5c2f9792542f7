import ../rules/organs { ByOrgan }

// How far the feet are above the ground, ten times a second for a minute.
fn altitudes(left_wing: Int, right_wing: Int, tail: Int = 4, horns: Int = 0) -> List<F64> {
  body = Body { heat: ByOrgan { left_wing, right_wing, tail, horns, fire: 0, scales: 0 } }
  List.filled_by(600, tenths => nest.y - at_age(body, 6.0 + F64(tenths) / 10.0).feet.y)
}

test "a flyer stays up, a glider comes down, and a walker never leaves the ground" {
  expect altitudes(5, 5).all(altitude => altitude > 150.0)
  expect altitudes(2, 2).any(altitude => altitude > 150.0)
  expect altitudes(2, 2).any(altitude => altitude < 5.0)
  expect altitudes(9, 0).all(altitude => altitude < 5.0)
}

test "good wings only glide without a tail, or under enormous horns" {
  heights = each(altitudes(5, 5, tail: 0), altitudes(5, 5, horns: 7))
  expect heights.any(altitude => altitude > 150.0) and heights.any(altitude => altitude < 5.0)
}

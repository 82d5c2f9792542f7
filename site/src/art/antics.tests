import ../rules/body { Gait }
import ../rules/organs { ByOrgan }
import ../views/stage { calm_moment }
import ./hatching { cracking_seconds }

// How far the feet are above the ground, ten times a second for a minute.
fn altitudes(left_wing: Int, right_wing: Int, tail: Int = 4, horns: Int = 0) -> List<F64> {
  body = Body { heat: ByOrgan { left_wing, right_wing, tail, horns, fire: 0, scales: 0 } }
  List.filled_by(600, tenths => nest.y - at_age(body, 6.0 + F64(tenths) / 10.0).feet.y)
}

test "a flyer stays up, a glider comes down, and a walker never leaves the ground" {
  expect altitudes(5, 5).all(altitude => altitude > 150.0)
  expect altitudes(2, 2).any(altitude => altitude > 150.0)
  expect altitudes(2, 2).any(altitude => altitude < 5.0)
  expect altitudes(9, 0).all(altitude => altitude < 5.0)
}

test "good wings only glide without a tail, or under enormous horns" {
  heights = each(altitudes(5, 5, tail: 0), altitudes(5, 5, horns: 7))
  expect heights.any(altitude => altitude > 150.0) and heights.any(altitude => altitude < 5.0)
}

test "the one still picture for less motion shows any body's gait" {
  (left_wing, right_wing) = (each(0, 2, 5, 9), each(0, 2, 5, 9))
  (tail, horns) = (each(0, 5), each(0, 9))
  body = Body { heat: ByOrgan { left_wing, right_wing, tail, horns, fire: 0, scales: 0 } }
  feet = at_age(body, calm_moment - cracking_seconds).feet

  // A flyer is higher than it could have jumped from, and a glider is on its way down from there.
  seen: Gait = if feet.y < high_rock.y {
    :fly
  } else if feet.y < low_rock.y and feet.x > high_rock.x {
    :glide
  } else {
    :walk
  }

  expect seen == body.gait()
}

test "a click anywhere on a flagstone picks that tile" {
  for place in places {
    for edge in flagstone { expect place_at(center_of(place) + edge) == place }
  }
}

test "a click beside the floor picks no tile" {
  margin = each(at(40.0, 400.0), at(920.0, 400.0), at(480.0, 115.0), at(480.0, 690.0))
  expect not places.has(place_at(margin))
}

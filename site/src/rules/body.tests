fn build(left_wing: Int, right_wing: Int, tail: Int = 1, horns: Int = 0) -> Build {
  Body { heat: ByOrgan { left_wing, right_wing, tail, horns, fire: 0, scales: 0 } }.build()
}

test "each body gets the reason that fits it" {
  expect build(0, 0) == :wingless
  expect build(0, 3) == :one_winged
  expect build(9, 3) == :lopsided and build(0, 4) == :lopsided
  expect build(3, 4) == :uneven and build(7, 6) == :uneven
  expect build(1, 3) == :short_winged
  expect build(4, 6, tail: 0) == :rudderless
  expect build(4, 6, horns: 7) == :top_heavy
  expect build(4, 6, horns: 6) == :airworthy and build(7, 9, horns: 7) == :airworthy
}

test "heat colors the scales, and sizes every other organ" {
  organ = each(Organ.all)
  expect Grade.all.map(grade => "{adjective(organ, grade)}").join(" ")
    == if organ == :scales { "white green red gold" } else { "tiny small full-grown enormous" }
}

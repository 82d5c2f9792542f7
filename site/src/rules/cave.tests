const cave = Cave("E1~.... .3~.... #~oe... ....... ......2")

fn heats(night: Night) -> List<Int> { Side.all.map(side => Int(night.heat_on(side))) }

test "a map is read by rows, with rock all round it" {
  expect cave.start == Place { column: 0, row: 0 }
  expect cave.at(Place { column: 6, row: 4 }) == :vent(2)
  expect cave.at(Place { column: 0, row: 2 }) == :rock
  expect cave.at(Place { column: 7, row: 0 }) == :rock
  expect cave.at(Place { column: -1, row: 1 }) == :rock
}

test "a vent warms the underside, and lava warms the sides that face it" {
  // The lava is to the east and the south, where the left side and the base face.
  expect heats(cave.night(1, Place { column: 1, row: 1 }, Pose())) == [0, 1, 1, 0, 0, 3]
}

test "a vent that's only next door gives no heat" {
  expect heats(cave.night(1, cave.start, Pose())) == [0, 0, 0, 0, 0, 0]
}

test "geysers take turns" {
  (odd, even) = (cave.at(Place { column: 2, row: 2 }), cave.at(Place { column: 3, row: 2 }))
  expect [odd.heat(1), odd.heat(2), odd.heat(3)] == [3, 0, 3]
  expect [even.heat(1), even.heat(2), even.heat(3)] == [0, 3, 0]
}

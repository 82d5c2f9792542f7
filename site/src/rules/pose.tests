fn rolled_along(path: [Direction]) -> Pose {
  var pose = Pose()
  for direction in path { pose = pose.rolled(direction) }
  pose
}

test "the first roll puts the side that led the way underneath" {
  expect Pose().down() == :back
  expect Direction.all.map(way => Pose().rolled(way).down()) == [:tip, :left, :base, :right]
}

test "two ways to the same spot put different sides down" {
  expect rolled_along([:north, :east]).down() == :left
  expect rolled_along([:east, :north]).down() == :tip
}

test "a small circle comes home with another side down" {
  expect rolled_along([:north, :east, :south, :west]).down() == :tip
}

test "rolling back along a path restores the pose" (path: List<Direction>) {
  expect rolled_along(path + path.reversed().map(way => way.opposite())) == Pose()
}

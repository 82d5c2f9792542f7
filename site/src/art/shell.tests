fn is_near(one: Vector, other: Vector) -> Bool { (one - other).dot(one - other) < 1e-12 }

test "a roll is drawn to end in the pose that the rules give" (pose: Pose, direction: Direction) {
  (ending, rolled) =
    (Tumble { pose, direction, share: 1.0 }, Tumble { pose: pose.rolled(direction) })
  for side in Side.all {
    expect is_near(ending.to_view(axis(side)), rolled.to_view(axis(side)))
  }
}

test "an egg at rest shows its top and its south side, with east on the right" (pose: Pose) {
  tumble = Tumble { pose }
  for side in [pose.up, pose.facing(:south)] {
    expect tumble.facing(axis(side)) > 0.0 and tumble.facing(axis(side.opposite())) < 0.0
  }

  expect tumble.project(axis(pose.facing(:east))).x > 40.0
  expect tumble.project(axis(pose.facing(:south))).y > 30.0
}

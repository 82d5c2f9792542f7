import ./nests { Nest }

fn egg_of(nest: Nest, moves: Str) -> Egg {
  handling.replay(nest, moves) else panic("a move was refused")
}

test "the diary explains one enormous wing" {
  // The egg lies on its left side over a vent of 2, from the first night to the last.
  egg = egg_of(:ledge, "SE----------")
  expect name(egg).ends_with(" the Lopsided")
  expect verdict(Body.inside(egg), :left_wing) == "My left wing is enormous."
  expect explanation(egg, :left_wing)
    == "It formed at the egg's left side on days 2 to 5, and got 8 heat from a vent on nights 2, 3, 4 and 5."
      + " The heat on night 1 came too early. The heat on nights 6, 7, 8, 9 and 10 came too late."
  expect explanation(egg, :right_wing)
    == "It formed at the egg's right side on days 3 to 5, and got no heat at all."
}

test "the diary tells a vent's heat from the lava's" {
  // On night 1 the tip faces the lava to the north, and the right side lies on a vent of 2.
  egg = egg_of(:narrows, "EEE------")
  expect entry(egg, 1) == "I slept with my right wing over a vent, beside the lava. Nothing grew."
  expect entry(egg, 5).ends_with("My horns took 1 heat, and my right wing took 2 heat.")
  expect explanation(egg, :horns).contains("got 2 heat from the lava on nights 5 and 6.")
}

test "the last words of the diary name the gait that the hatchling has" {
  build = each(Build.all)
  expect decision(build).contains(" {build.gait.name}")
}

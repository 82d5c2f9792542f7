import ./sample_eggs { egg_after, solution }

fn wishes_granted_by(nest: Nest, moves: Str) -> Int {
  egg = egg_after(nest, moves)
  expect egg.is_ready()
  nest.wishes_granted(Body.inside(egg))
}

test "in every nest, one dragon can grant all three wishes" {
  nest = each(Nest.all)
  expect wishes_granted_by(nest, solution(nest)) == 3
}

test "an egg that's never turned grants no wish but the one for white scales" {
  expect Nest.all.map(nest => wishes_granted_by(nest, "----------")) == [0, 0, 1, 0, 0, 0]
}

test "a wish reads as English" {
  expect Nest.ledge.wishes().map(wish => wish.label())
    == ["an enormous left wing", "red scales", "an enormous tail"]
}

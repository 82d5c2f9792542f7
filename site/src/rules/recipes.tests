import ./sample_eggs { egg_after, solution }

test recipe {
  :hollow, :gait(:fly)                  => "Both wings 4–6, tail 1+, horns 0–6"
  :caldera, :gait(:fly)                 => "Both wings 7+, tail 1+"
  :geysers, :gait(:glide)               => "Both wings 1–3 will do"
  :hollow, :gait(:walk)                 => "Both wings 0 will do"
  :pools, :organ(:scales, :tiny)        => "Needs 0 heat"
  :hollow, :organ(:tail, :full)         => "Needs 4–6 heat"
  :ledge, :organ(:left_wing, :enormous) => "Needs 7+ heat"
}

fn body_after(nest: Nest, moves: Str) -> Body { Body.inside(egg_after(nest, moves)) }

test "the hint for flying warns of horns, since good wings and a tail aren't enough" {
  (nest, moves) =
    each((Nest.hollow, "-E--NN--SEE-SE-WS---"), (Nest.pools, "E-WSWW--NNEN-WS-SS--NN---"))
  body = body_after(nest, moves)
  expect body.gait() == :glide
  expect needs(nest, :gait(:fly)).filter(need => not is_met(need, body)) == [light_horns]
}

test "in every nest, one egg can follow all three hints" {
  nest = each(Nest.all)
  body = body_after(nest, solution(nest))
  for wish in nest.wishes() { expect needs(nest, wish).all(need => is_met(need, body)) }
}

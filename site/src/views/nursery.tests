import random
import ../rules/nests { Nest }
import ../rules/pose { Direction }

const warning = "This geyser sleeps tonight. "

test "the forecast warns of a sleeping geyser just when the coming night is lost on one" (
  seed: u32,
) {
  var dice = random.new(seed), egg = each(Nest.all).new_egg()
  while not egg.is_ready() {
    for _ in 0..dice.below(6) { egg = egg.rolled(Direction.all[dice.below(4)]) else continue }
    (said, tile) = (forecast(egg), egg.cave.at(egg.place))
    egg.rest()
    was_lost = tile is :geyser(_) and egg.nights.last()?.from_below == 0
    expect said.starts_with(warning) == was_lost
    expect not (said.strip_prefix(warning) else said).contains("geyser")
  }

  expect forecast(egg) == "Something is tapping on the shell."
}

fn forecast_after(moves: Str) -> Text {
  forecast(handling.replay(:geysers, moves) else panic("a move was refused"))
}

test "the forecast goes on after the warning, and has none on hatching day" {
  expect forecast_after("SENE-SS------") == "{warning}Tonight: 1 heat for the fire gland."
  expect forecast_after("SENE-WS---------") == "Something is tapping on the shell."
}

// The button's words for what Undo does to this egg, going by the day and the trail.
fn effect_of_undo(nest: Nest, egg: Egg) -> Str {
  moves = handling.without_last_move(handling.write(egg))
  undone = handling.replay(nest, moves) else panic("a move was refused")
  if undone == egg { return "Undo" }
  if undone.rested() == egg { return "Undo night" }
  expect undone.nights == egg.nights and undone.trail == egg.trail[..egg.trail.size - 1]
  "Undo roll"
}

// None stands for a night.
test "Undo takes back what its button says" (nest: Nest, moves: List<Direction?>) {
  var egg = nest.new_egg()
  expect undo_label(egg) == effect_of_undo(nest, egg)
  for move in moves {
    egg = (if move is some(direction) { egg.rolled(direction) } else { egg.rested() }) else continue
    expect undo_label(egg) == effect_of_undo(nest, egg)
  }
}

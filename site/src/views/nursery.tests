import random
import ../rules/handling
import ../rules/nests { Nest }
import ../rules/pose { Direction }

const warning = "This geyser sleeps tonight. "

test "the forecast warns of a sleeping geyser just when the coming night is lost on one" (
  seed: u32,
) {
  var dice = random.new(seed), egg = each(Nest.all).new_egg()
  while not egg.is_ready() {
    for _ in 0..dice.below(6) { egg = egg.rolled(Direction.all[dice.below(4)]) else continue }
    (said, tile) = (forecast(egg), egg.cave.at(egg.place))
    egg.rest()
    was_lost = tile is :geyser(_) and egg.nights.last()?.from_below == 0
    expect said.starts_with(warning) == was_lost
    expect not (said.strip_prefix(warning) else said).contains("geyser")
  }

  expect forecast(egg) == "Something is tapping on the shell."
}

fn forecast_after(moves: Str) -> Text {
  forecast(handling.replay(:geysers, moves) else panic("a move was refused"))
}

test "the forecast goes on after the warning, and has none on hatching day" {
  expect forecast_after("SENE-SS------") == "{warning}Tonight: 1 heat for the fire gland."
  expect forecast_after("SENE-WS---------") == "Something is tapping on the shell."
}

import random
import test_tabs { css }
import ../player {
  day_and_rolls, open_cave, open_page, open_with_egg, picture, play, saved_moves, text_of,
}
import ../rules/nests { Nest }
import ../rules/pose { Direction }
import ../rules/sample_eggs { egg_after }

test "the first screen says what to do, and an arrow sets the egg down and rolls it"
    with test_tabs {
  set_time_limit(120s)
  tab = open_page()
  expect text_of(tab, ".forecast")
    == "Each organ grows on its own side of the egg. Roll that side onto a vent while it's forming."
  tab.press("right")
  expect picture(tab).starts_with("The cave.") and saved_moves(tab) == "E"
  expect text_of(tab, ".forecast") == "Tonight: 3 heat for the left wing."
}

test "the forecast tells cold, wasted heat and growth apart" with test_tabs {
  set_time_limit(120s)
  tab = open_cave()
  expect text_of(tab, ".forecast").starts_with("It's cold here.")
  play(tab, "NW")
  expect text_of(tab, ".forecast")
    == "It's warm here, but today isn't a growth day for the right wing."
  play(tab, "ESE")
  expect text_of(tab, ".forecast") == "Tonight: 3 heat for the left wing."
}

test "the forecast names each organ that will grow" with test_tabs {
  set_time_limit(120s)
  tab = open_with_egg("EEE----", nest: "narrows")
  expect text_of(tab, ".forecast") == "Tonight: 1 heat for the horns and 2 heat for the right wing."
}

test "the forecast says when the geyser underneath will sleep" with test_tabs {
  set_time_limit(120s)
  tab = open_with_egg("SENE", nest: "geysers")
  expect text_of(tab, ".forecast") == "Tonight: 3 heat for the horns."
  play(tab, "-")
  expect text_of(tab, ".forecast")
    == "This geyser sleeps tonight. It's cold here. Find a vent, with a forming organ underneath."
}

const warning = "This geyser sleeps tonight. "

test "the forecast warns of a sleeping geyser just when the coming night is lost on one" (
  seed: u32,
) {
  var dice = random.new(seed), egg = each(Nest.all).new_egg()
  while not egg.is_ready() {
    for _ in 0..dice.below(6) { egg = egg.rolled(Direction.all[dice.below(4)]) else continue }
    (said, tile) = (forecast(egg), egg.cave.at(egg.place))
    egg.rest()
    was_lost = tile is :geyser(_) and egg.nights.last()?.from_below == 0
    expect said.starts_with(warning) == was_lost
    expect not (said.strip_prefix(warning) else said).contains("geyser")
  }

  expect forecast(egg) == "Something is tapping on the shell."
}

fn forecast_after(moves: Str) -> Text { forecast(egg_after(:geysers, moves)) }

test "the forecast goes on after the warning, and has none on hatching day" {
  expect forecast_after("SENE-SS------") == "{warning}Tonight: 1 heat for the fire gland."
  expect forecast_after("SENE-WS---------") == "Something is tapping on the shell."
}

// The button's words for what Undo does to this egg, going by the day and the trail.
fn effect_of_undo(nest: Nest, egg: Egg) -> Str {
  undone = handling.before_last_move(nest, egg)
  if undone == egg { return "Undo" }
  if undone.rested() == egg { return "Undo night" }
  expect undone.nights == egg.nights and undone.trail == egg.trail[..egg.trail.size - 1]
  "Undo roll"
}

// None stands for a night.
test "Undo takes back what its button says" (nest: Nest, moves: List<Direction?>) {
  var egg = nest.new_egg()
  expect undo_label(egg) == effect_of_undo(nest, egg)
  for move in moves {
    egg = (if move is some(direction) { egg.rolled(direction) } else { egg.rested() }) else continue
    expect undo_label(egg) == effect_of_undo(nest, egg)
  }
}

test "Undo says whether it will take back a roll or a night" with test_tabs {
  set_time_limit(120s)
  tab = open_cave()
  expect tab.is_disabled("Undo")
  for (move, label) in [
    ("E", "Undo roll"), ("-", "Undo night"), ("N", "Undo roll"), ("S", "Undo night"),
  ] {
    play(tab, move)
    expect tab.texts(css(".half")) == [label, "Restart"]
  }

  tab.click("Undo night")
  expect day_and_rolls(tab) == "Day 1 of 10 | 3 rolls left"
  expect tab.is_enabled("Undo roll")
}

// rules/advice.tests tries the advice itself.
test "each nest shows its own advice" with test_tabs {
  set_time_limit(120s)
  tab = open_page()
  for nest in Nest.all {
    tab.click(css(".tools button:first-child"))
    tab.click(nest.title)
    expect text_of(tab, ".advice") == nest.advice
  }
}

import test_tabs { BrowserTab, TestColor, css, wait }
import ./art/emblems
import ./art/shapes { Color, at }
import ./player {
  color_at, day_and_rolls, hex_at, open_cave, open_with_egg, picture, play, text_of, tile,
}
import ./rules/organs { Organ }

with test_tabs

// The organ whose color is on top of an egg on this tile.
fn organ_on_top(tab: BrowserTab, column: Int, row: Int) -> Organ? {
  // The organ's dark sign may cover either of these spots.
  seen = [at(-18.0, -34.0), at(0.0, -20.0)].map(spot => color_at(tab, tile(column, row) + spot))
  Organ.all.first_where(organ => seen.any(color => is_near(color, emblems.color_of(organ))))
}

// The shell's shine pales a color a little. Any two organs' colors differ by over twice this much.
fn is_near(seen: TestColor, paint: Color) -> Bool {
  gaps = [F64(seen.r) - paint.red, F64(seen.g) - paint.green, F64(seen.b) - paint.blue]
  gaps.all(gap => gap.abs() < 32.0)
}

test "lava glows where the map has it" {
  set_time_limit(120s)
  tab = open_cave()
  wait(500ms)
  expect color_at(tab, tile(7, 5)).r > 150 and color_at(tab, tile(1, 3)).r < 100
}

test "a roll turns the egg, and rolling back restores it and the roll" {
  set_time_limit(120s)
  tab = open_cave()
  tab.click("Roll east")
  tab.click("Roll north")
  expect picture(tab).ends_with("column 4, row 2, with its horns underneath.")
  expect text_of(tab, ".rolls") == "2 rolls left"
  play(tab, "SW")
  expect picture(tab).ends_with("column 3, row 3, with its scales underneath.")
  expect text_of(tab, ".rolls") == "4 rolls left" and tab.is_disabled("Undo")
}

test "the shell, the badges and the compass show which way the egg lies" {
  set_time_limit(120s)
  tab = open_cave()
  play(tab, "EE")
  wait(1500ms)

  // The green scales are on top now. The blue left wing faces west, and the violet right one east.
  top = color_at(tab, tile(5, 3) + at(0.0, -14.0))
  expect top.g > top.r + 50 and top.g > top.b + 20
  expect hex_at(tab, tile(4, 3) + at(-38.0, -19.0)) == "62c0f7"
  expect hex_at(tab, tile(6, 3) + at(-38.0, -19.0)) == "b795ff"
  expect tab.attribute("Roll west", "data-tip") == "Puts the left wing underneath"
  expect tab.attribute(css(".underneath"), "aria-label") == "Fire gland underneath"
}

test "the egg shows the right side on top at each tile of a winding route" {
  set_time_limit(120s)
  tab = open_cave()
  wait(500ms)
  play(tab, "NESE")

  // The picture is this far behind, so it catches up by a whole roll in each frame.
  for (column, row, organ) in [(3, 2, Organ.tail), (4, 2, :right_wing), (4, 3, :fire)] {
    wait(250ms)
    expect organ_on_top(tab, column, row) == organ
  }

  wait(1s)
  expect organ_on_top(tab, 5, 3) == :horns
}

test "Undo in the middle of a roll shows the egg back where it was" {
  set_time_limit(120s)
  tab = open_cave()
  wait(500ms)
  play(tab, "NES")
  tab.press("z")
  wait(250ms)
  expect organ_on_top(tab, 4, 2) == :right_wing
}

test "the forecast tells cold, wasted heat and growth apart" {
  set_time_limit(120s)
  tab = open_cave()
  expect text_of(tab, ".forecast").starts_with("It's cold here.")
  play(tab, "NW")
  expect text_of(tab, ".forecast")
    == "It's warm here, but today isn't a growth day for the right wing."
  play(tab, "ESE")
  expect text_of(tab, ".forecast") == "Tonight: 3 heat for the left wing."
}

test "the forecast says when the geyser underneath will sleep" {
  set_time_limit(120s)
  tab = open_with_egg("SENE", nest: "geysers")
  expect text_of(tab, ".forecast") == "Tonight: 3 heat for the horns."
  play(tab, "-")
  expect text_of(tab, ".forecast")
    == "This geyser sleeps tonight. It's cold here. Find a vent, with a forming organ underneath."
}

test "a refused roll says why, and leaves the egg where it was" {
  set_time_limit(120s)
  tab = open_cave()
  play(tab, "SSS")
  expect text_of(tab, ".forecast") == "There's rock in the way."
  expect tab.attribute(css(".compass .blocked"), "aria-label") == "Roll south"
  play(tab, "EEE")
  expect text_of(tab, ".forecast").contains("lava")
  play(tab, "N")
  expect text_of(tab, ".forecast").starts_with("That's too far for today.")
  expect picture(tab).contains("column 5, row 5")
}

test "Undo takes back a night, and then the roll before it" {
  set_time_limit(120s)
  tab = open_cave()
  play(tab, "E")
  tab.click("Rest for the night")
  expect day_and_rolls(tab) == "Day 2 of 10 | 4 rolls left"
  tab.click("Undo night")
  expect day_and_rolls(tab) == "Day 1 of 10 | 3 rolls left"
  tab.press("z")
  expect picture(tab).contains("column 3, row 3")
}

test "Undo says whether it will take back a roll or a night" {
  set_time_limit(120s)
  tab = open_cave()
  expect tab.is_disabled("Undo")
  for (move, label) in [
    ("E", "Undo roll"), ("-", "Undo night"), ("N", "Undo roll"), ("S", "Undo night"),
  ] {
    play(tab, move)
    expect tab.texts(css(".half")) == [label, "Restart"]
  }

  tab.click("Undo night")
  expect day_and_rolls(tab) == "Day 1 of 10 | 3 rolls left"
  expect tab.is_enabled("Undo roll")
}

test "a night shows the organ that it fed, until dawn" {
  set_time_limit(120s)
  tab = open_cave()
  play(tab, "E-")
  wait(750ms)
  expect hex_at(tab, tile(4, 3) + at(-11.0, -80.0)) == "62c0f7"
  wait(2s)
  expect color_at(tab, tile(4, 3) + at(-11.0, -104.0)).b < 150
}

test "keys don't reach the egg while the help is open" {
  set_time_limit(120s)
  tab = open_cave()
  tab.click("How to play")
  expect tab.is_visible("How to raise a dragon")
  play(tab, "E-")
  tab.press("escape")
  play(tab, "N")
  expect picture(tab).contains("column 3, row 2") and tab.is_visible("Day 1 of 10")
}

test "a key that's held down rests for just one night" {
  set_time_limit(120s)
  tab = open_cave()
  tab.key_down("r")
  tab.key_repeat("r")
  tab.key_up("r")
  expect tab.is_visible("Day 2 of 10")
}

test "Z that's held down takes back just one move" {
  set_time_limit(120s)
  tab = open_with_egg("E--NN--")
  tab.key_down("z")
  for _ in 0..10 { tab.key_repeat("z") }
  tab.key_up("z")
  expect day_and_rolls(tab) == "Day 4 of 10 | 4 rolls left"
}

test "no key does more for being held down" {
  set_time_limit(120s)
  tab = open_with_egg("E--N-")
  shortcuts = ["up", "down", "left", "right", "r", "z", "h", "m"]
  for key in shortcuts {
    tab.key_down(key)
    after_one_press = tab.screen()
    tab.key_repeat(key)
    tab.key_up(key)
    expect (key, tab.screen()) == (key, after_one_press)
  }

  // A shortcut that's added later has to be tried here too.
  tab.click("How to play")
  expect tab.count(css(".help dt")) == shortcuts.size
}

test "the page fits a small phone" {
  set_time_limit(120s)
  tab = open_cave()
  play(tab, "E--")
  tab.resize(360, 700)
  expect not tab.overflows_horizontally(css("html"))
  expect not tab.overflows_horizontally(css(".calendar"))
}

test "any window shows the whole cave, has room to swipe past it, and cuts off no control" {
  set_time_limit(120s)
  tab = open_with_egg("E---")
  var misfits = List<(Int, Int)>()
  for width in [320, 360, 568, 667, 844, 932, 1280] {
    for height in [320, 390, 568, 800] {
      tab.resize(width, height)
      cave = tab.bounding_box(css(".stage canvas"))

      // A finger on the cave rolls the egg, so it has to go somewhere else to scroll.
      room = max(F64(width) - cave.x - cave.width, F64(height) - cave.height)
      is_cut_off = tab.overflows_horizontally(css("html, .panel, .calendar, .actions button"))
      if cave.height > F64(height) or room < 44.0 or is_cut_off { misfits.push((width, height)) }
    }
  }

  expect misfits == []
}

test "each of Undo's labels fits its button, and moves no other" {
  set_time_limit(120s)
  tab = open_cave()
  for width in [320, 353, 385, 1280] {
    tab.resize(width, 800)
    places = tab.bounding_boxes(css(".actions button"))
    for key in ["right", "r", "z", "z"] {
      tab.press(key)
      is_cut_off = tab.overflows_horizontally(css("html, .controls, .actions, .actions button"))
      expect (width, key, is_cut_off) == (width, key, false)
      expect tab.bounding_boxes(css(".actions button")) == places
    }
  }
}

test "the lava stands still for someone who asks for less motion" {
  set_time_limit(120s)
  tab = open_cave()
  tab.set_reduced_motion(true)
  wait(500ms)
  before = hex_at(tab, tile(7, 5))
  wait(1s)
  expect hex_at(tab, tile(7, 5)) == before
}

test "random clicking never breaks the page" {
  set_time_limit(120s)
  open_with_egg(each("", "E---------")).run_random_steps(30)
}

// Rolling, resting, Undo and Restart. Going back and trying again have their own files.
import test_tabs { css }
import ./player {
  click_tile, day_and_rolls, open_cave, open_with_egg, picture, play, saved_moves, text_of,
}

with test_tabs

test "a roll turns the egg, and rolling back restores it and the roll" {
  set_time_limit(120s)
  tab = open_cave()
  tab.click("Roll east")
  tab.click("Roll north")
  expect picture(tab).ends_with("column 4, row 2, with its horns underneath.")
  expect text_of(tab, ".rolls") == "2 rolls left"
  play(tab, "SW")
  expect picture(tab).ends_with("column 3, row 3, with its scales underneath.")
  expect text_of(tab, ".rolls") == "4 rolls left" and tab.is_disabled("Undo")
}

test "a refused roll says why, and leaves the egg where it was" {
  set_time_limit(120s)
  tab = open_cave()
  play(tab, "SSS")
  expect text_of(tab, ".forecast") == "There's rock in the way."
  expect tab.attribute(css(".compass .blocked"), "aria-label") == "Roll south"
  play(tab, "EEE")
  expect text_of(tab, ".forecast").contains("lava")
  play(tab, "N")
  expect text_of(tab, ".forecast").starts_with("That's too far for today.")
  expect picture(tab).contains("column 5, row 5")
}

test "on hatching day the egg can't be rolled, and no more nights pass" {
  set_time_limit(120s)
  tab = open_with_egg("E----------")
  if each(true, false) { click_tile(tab, 5, 3) } else { tab.press("up") }
  expect text_of(tab, ".forecast") == "The egg is too close to hatching to be moved."
  before = tab.screen()
  tab.press("r")
  expect tab.screen() == before and day_and_rolls(tab) == "Hatching day"
  expect saved_moves(tab) == "E----------"
}

test "Undo takes back a night, and then the roll before it" {
  set_time_limit(120s)
  tab = open_cave()
  play(tab, "E")
  tab.click("Rest for the night")
  expect day_and_rolls(tab) == "Day 2 of 10 | 4 rolls left"
  tab.click("Undo night")
  expect day_and_rolls(tab) == "Day 1 of 10 | 3 rolls left"
  tab.press("z")
  expect picture(tab).contains("column 3, row 3")
}

test "starting over asks first" {
  set_time_limit(120s)
  tab = open_with_egg("E-")
  tab.click("Restart")
  play(tab, "-")
  tab.click("Cancel")
  expect tab.is_visible("Day 2 of 10")
  tab.click("Restart")
  tab.click("Start again")
  expect tab.is_visible("Day 1 of 10") and tab.is_disabled("Restart")
}

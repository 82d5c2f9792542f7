import test_tabs { css }
import ./player { day_and_rolls, open_cave, open_with_egg, picture, play }

with test_tabs

test "keys don't reach the egg while the help is open" {
  set_time_limit(120s)
  tab = open_cave()
  tab.click("How to play")
  expect tab.is_visible("How to raise a dragon")
  play(tab, "E-")
  tab.press("escape")
  play(tab, "N")
  expect picture(tab).contains("column 3, row 2") and tab.is_visible("Day 1 of 10")
}

test "keys do nothing to the next egg while a hatchling is showing" {
  set_time_limit(120s)
  tab = open_cave()
  play(tab, "------------")
  tab.click("Hatch the egg")
  play(tab, "E-")
  tab.press("h")
  tab.click(css(".stage canvas"))
  tab.click("Raise an egg")
  expect tab.is_disabled("Undo")
}

test "a key that's held down rests for just one night" {
  set_time_limit(120s)
  tab = open_cave()
  tab.key_down("r")
  tab.key_repeat("r")
  tab.key_up("r")
  expect tab.is_visible("Day 2 of 10")
}

test "Z that's held down takes back just one move" {
  set_time_limit(120s)
  tab = open_with_egg("E--NN--")
  tab.key_down("z")
  for _ in 0..10 { tab.key_repeat("z") }
  tab.key_up("z")
  expect day_and_rolls(tab) == "Day 4 of 10 | 4 rolls left"
}

test "no key does more for being held down" {
  set_time_limit(120s)
  tab = open_with_egg("E--N-")
  shortcuts = ["up", "down", "left", "right", "r", "z", "h", "m"]
  for key in shortcuts {
    tab.key_down(key)
    after_one_press = tab.screen()
    tab.key_repeat(key)
    tab.key_up(key)
    expect (key, tab.screen()) == (key, after_one_press)
  }

  // A shortcut that's added later has to be tried here too.
  tab.click("How to play")
  expect tab.count(css(".help dt")) == shortcuts.size
}

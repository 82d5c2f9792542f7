import test_tabs { css, role }
import ../player { Save, nest_named, open_with_egg, open_with_save, text_of }

with test_tabs

test "a nest shows the stars of its best dragon" {
  set_time_limit(120s)
  tab = open_with_save(Save(eggs: [("hollow", "E--NN--SEE------")], roost: ["----------hollow"]))
  tab.click("Hatch the egg")
  tab.click("Next nest")
  tab.click("Nest 2: Crooked Ledge")
  expect tab.count(role(:img, "2 of 3 wishes")) == 1 and tab.count(css("dialog .earned")) == 2
}

test "the player's own nest is marked, even while another nest's dragon shows" {
  set_time_limit(120s)
  tab = open_with_egg("E-")
  tab.visit("/?dragon=SENE----------geysers")
  expect nest_named(tab) == "Nest 5: Geyser Field"
  tab.click("Nest 5: Geyser Field")
  expect tab.is_visible("Choose a nest")
  expect text_of(tab, ".gallery [aria-pressed=true] b") == "1. Warm Hollow"
}

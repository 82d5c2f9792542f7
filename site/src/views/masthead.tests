import test_tabs
import ../player { nest_named, open_with_stars, picture }

with test_tabs

test "a dragon's page names its own nest, and leads back to the player's egg" {
  set_time_limit(120s)
  tab = open_with_stars([:hollow])
  tab.visit("/?dragon=SENE----------geysers")
  expect nest_named(tab) == "Nest 5: Geyser Field" and not tab.is_visible("Next nest")
  tab.click("Back to my egg")
  expect nest_named(tab) == "Nest 1: Warm Hollow" and tab.is_visible("Day 2 of 10")
  expect picture(tab).ends_with("column 4, row 3, with its left wing underneath.")
}

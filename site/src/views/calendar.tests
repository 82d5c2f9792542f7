import test_tabs { css }
import ../player { open_cave, play, text_of }

with test_tabs

test "the calendar has each organ's days, and the heat that it took on them" {
  set_time_limit(120s)
  tab = open_cave()
  expect text_of(tab, ".organ") == "Left wing | Right wing | Scales | Tail | Horns | Fire gland"
  expect tab.attribute(css(".days-tail"), "aria-label") == "Days 5 to 7"
  expect tab.count(css(".days-scales .growing")) == 5
  expect text_of(tab, ".legend > *") == "0 tiny | 1–3 small | 4–6 full-grown | 7+ enormous"

  // The left wing's fourth night is wasted. The right wing's heat on day 5 is only forecast.
  play(tab, "E----NN")
  expect tab.texts(css(".days-left_wing > *")).join(",") == "3,3,3,,,,,,,"
  expect tab.texts(css(".days-right_wing > *")).join(",") == ",,,,2,,,,,"
  expect text_of(tab, ".total") == "9 enormous | 0 tiny | 0 white | 0 tiny | 0 tiny | 0 tiny"
  play(tab, "-")
  expect text_of(tab, ".total").starts_with("9 enormous | 2 small |")
}

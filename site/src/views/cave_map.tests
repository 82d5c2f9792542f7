import test_tabs { css }
import ../player { open_with_progress }

with test_tabs

test "a screen reader is told where everything in the Caldera is" {
  set_time_limit(120s)
  tab = open_with_progress(`{"nest": "caldera"}`)
  expect tab.texts(css(".cave-map li")) == [
    "The cave has 7 columns and 5 rows. North is toward row 1, and west is toward column 1.",
    "Vent of 3: column 3, row 1; column 5, row 2; column 3, row 3; column 5, row 4.",
    "Geyser that blows on odd nights: column 2, row 4.",
    "Geyser that blows on even nights: column 7, row 3.",
    "Lava: column 4, row 1; column 3, row 2; column 4, row 2; column 4, row 3; column 5, row 3;"
      + " column 4, row 5.",
    "Rock: column 1, row 1; column 7, row 1; column 1, row 5; column 7, row 5.",
    "Every other tile is cold stone.",
  ]
}

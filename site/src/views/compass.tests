import test_tabs
import ../player { open_page, picture, saved_moves }

with test_tabs

test "a double click on a Roll button is two rolls, even if the first sets the egg down" {
  set_time_limit(120s)
  tab = open_page()
  tab.double_click("Roll east")
  expect saved_moves(tab) == "EE"
  expect picture(tab).ends_with("column 5, row 3, with its fire gland underneath.")
}

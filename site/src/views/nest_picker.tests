import test_tabs { css, role }
import ../player { Save, open_with_save }

with test_tabs

test "a nest shows the stars of its best dragon" {
  set_time_limit(120s)
  tab = open_with_save(Save(eggs: [("hollow", "E--NN--SEE------")], roost: ["----------hollow"]))
  tab.click("Hatch the egg")
  tab.click("Next nest")
  tab.click("Nest 2: Crooked Ledge")
  expect tab.count(role(:img, "2 of 3 wishes")) == 1 and tab.count(css("dialog .earned")) == 2
}

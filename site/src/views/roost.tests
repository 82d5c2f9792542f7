import test_tabs { css }
import ../player { open_page, open_with_egg, picture, play, text_of }

with test_tabs

test "an empty roost says how to fill it" {
  set_time_limit(120s)
  tab = open_page()
  tab.click("Roost (0)")
  expect text_of(tab, "dialog p").starts_with("Nobody lives here yet.")
}

test "the roost lists the newest dragon first, and each can be met again" {
  set_time_limit(120s)
  tab = open_with_egg("E--NN--SEE------")
  tab.click("Hatch the egg")
  flyer = picture(tab)
  tab.reload()
  play(tab, "E----------")
  tab.click("Hatch the egg")
  tab.click("Roost (2)")
  expect text_of(tab, ".gallery small") == "Warm Hollow · walks | Warm Hollow · flies"
  tab.click(css(".gallery button:last-child"))
  expect picture(tab) == flyer
}

// Going back to the last morning that had all three wishes.
import test_tabs { BrowserTab, css }
import ./player {
  Save, await_answer, day_and_rolls, dimmed, open_page, open_with_outlook, open_with_save, play,
  read_save, saved_moves, text_of,
}

with test_tabs

fn way_back(tab: BrowserTab) -> List<Text> {
  tab.texts(css(".counsel button")).filter(label => label.starts_with("Back"))
}

test "the way back is to the last morning with all three wishes, and only once they're not" {
  set_time_limit(120s)
  (nest, moves, labels) = each(
    ("hollow", "", ""),
    ("hollow", "E--NWW", ""),
    ("hollow", "E--ESE--WNES--WNW-EES--N-", ""),
    ("hollow", "E---", "Back to day 3"),
    ("hollow", "E----------", "Back to day 3"),
    ("caldera", "-", "Back to day 1"),
    ("geysers", "SENE-------", "Back to day 2"),
  )

  expect way_back(open_with_outlook(moves, nest: nest)).join(" | ") == labels
}

fn expect_gone_back_to_day_3(tab: BrowserTab) {
  await_answer()
  expect saved_moves(tab) == "E--"
  expect day_and_rolls(tab) == "Day 3 of 10 | 4 rolls left"
  expect tab.texts(css(".total"))[0] == "6 full-grown"
  expect text_of(tab, ".outlook") == "3 wishes can still come true." and dimmed(tab) == ""
  expect tab.is_enabled("Undo night") and way_back(tab) == []
}

test "going back asks first, and leaves the egg as it was that morning" {
  set_time_limit(120s)
  tab = open_with_outlook("E------N")
  before = (tab.screen(), read_save(tab))
  tab.click("Back to day 3")
  expect tab.is_visible("Go back to day 3?")
  tab.click("Cancel")
  expect (tab.screen(), read_save(tab)) == before

  tab.click("Back to day 3")
  tab.click("Go back")
  expect_gone_back_to_day_3(tab)
  tab.reload()
  expect_gone_back_to_day_3(tab)
  tab.click("Undo night")
  expect tab.is_visible("Day 2 of 10")
}

test "going back drops that day's rolls too, and leaves other eggs and the roost alone" {
  set_time_limit(120s)
  roost: List<Text> = ["SEE-------WN-WSES--caldera"]
  tab = open_with_save(Save(eggs: [("hollow", "E--N-S-"), ("ledge", "SE-")], roost: roost))
  await_answer()
  tab.click("Back to day 4")
  tab.click("Go back")
  expect read_save(tab) == Save(eggs: [("hollow", "E--N-"), ("ledge", "SE-")], roost: roost)
}

test "a yes to going back isn't taken for an egg that another tab has changed since" {
  set_time_limit(120s)
  first = open_with_outlook("E------")
  first.click("Back to day 3")
  second = open_page()
  play(second, "N-")
  first.click("Go back")
  expect first.screen().contains("had changed in another tab")
  expect first.is_visible("Day 8 of 10") and second.is_visible("Day 8 of 10")
}

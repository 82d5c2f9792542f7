import test_tabs
import ./player { open_page, open_with_egg, picture, text_of }

with test_tabs

test "a copied link shows the same dragon" {
  set_time_limit(120s)
  tab = open_with_egg("E----------")
  tab.click("Hatch the egg")
  dragon = picture(tab)
  tab.click("Copy a link")
  expect (tab.copied() else "").ends_with("/?dragon=E----------hollow")
  expect picture(open_page(address: "/?dragon=E----------hollow")) == dragon
}

test "a link with a roll that was rolled back shows the dragon without it, and is copied so" {
  set_time_limit(120s)
  tab = open_page(address: "/?dragon=NSE----------hollow")
  expect text_of(tab, ".diary h2") == "Obwick the Lopsided"
  tab.click("Copy a link")
  expect (tab.copied() else "").ends_with("/?dragon=E----------hollow")
}

test "a visitor leaves the player's egg and roost alone" {
  set_time_limit(120s)
  _ = open_with_egg("E-")
  tab = open_page(address: "/?dragon=SE----------ledge")
  expect tab.is_visible("My left wing is enormous.") and tab.is_visible("red scales")
  tab.click("Back to my egg")
  tab.reload()
  expect tab.is_visible("Day 2 of 10") and tab.is_visible("Roost (0)")
}

test "a broken link says so, and the game goes on" {
  set_time_limit(120s)
  tab = open_page(address: "/?dragon=E---")
  expect tab.screen().contains("That link has no dragon in it.") and tab.is_visible("Day 1 of 10")
}

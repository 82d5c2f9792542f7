import test_tabs { BrowserTab }
import ./player { open_page, open_with_egg, open_with_progress, picture, text_of }
import ./rules/futures { mothers_way }
import ./rules/nests { Nest }

with test_tabs

test "a copied link shows the same dragon" {
  set_time_limit(120s)
  tab = open_with_egg("E----------")
  tab.click("Hatch the egg")
  dragon = picture(tab)
  tab.click("Copy a link")
  expect (tab.copied() else "").ends_with("/?dragon=E----------hollow")
  expect picture(open_page(address: "/?dragon=E----------hollow")) == dragon
}

test "a visitor leaves the player's egg and roost alone" {
  set_time_limit(120s)
  _ = open_with_egg("E-")
  tab = open_page(address: "/?dragon=SE----------ledge")
  expect tab.is_visible("My left wing is enormous.") and tab.is_visible("red scales")
  tab.click("Back to my egg")
  tab.reload()
  expect tab.is_visible("Day 2 of 10") and tab.is_visible("Roost (0)")
}

test "a broken link says so, and the game goes on" {
  set_time_limit(120s)
  tab = open_page(address: "/?dragon=E---")
  expect tab.screen().contains("That link has no dragon in it.") and tab.is_visible("Day 1 of 10")
}

// The player has the egg E- in Warm Hollow, and a dragon with stars from each of these nests.
fn open_with_stars(starred: [Nest]) -> BrowserTab {
  codes = starred.map(nest => "\"{mothers_way(nest)}{nest.name}\"").join(", ")
  open_with_progress(`{"nest": "hollow", "eggs": {"hollow": "E-"}, "roost": [` + codes + "]}")
}

fn nest_named(tab: BrowserTab) -> Text { text_of(tab, ".tools button:first-child") }

test "a dragon's page names its own nest, and leads back to the player's egg" {
  set_time_limit(120s)
  tab = open_with_stars([:hollow])
  tab.visit("/?dragon=SENE----------geysers")
  expect nest_named(tab) == "Nest 5: Geyser Field" and not tab.is_visible("Next nest")
  tab.click("Back to my egg")
  expect nest_named(tab) == "Nest 1: Warm Hollow" and tab.is_visible("Day 2 of 10")
  expect picture(tab).ends_with("column 4, row 3, with its left wing underneath.")
}

test "with a star in the dragon's nest, Next nest leads to the one after that" {
  set_time_limit(120s)
  tab = open_with_stars([:hollow, :geysers])
  tab.visit("/?dragon=SENE----------geysers")
  tab.click("Next nest")
  expect nest_named(tab) == "Nest 6: The Caldera"
}

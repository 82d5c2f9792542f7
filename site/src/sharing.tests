import test_tabs { BrowserTab, css }
import ./player {
  Save, await_answer, open_page, open_with_egg, open_with_save, picture, read_save, text_of,
}
import ./rules/futures { mothers_way }
import ./rules/nests { Nest }

with test_tabs

test "a copied link shows the same dragon" {
  set_time_limit(120s)
  tab = open_with_egg("E----------")
  tab.click("Hatch the egg")
  dragon = picture(tab)
  tab.click("Copy a link")
  expect (tab.copied() else "").ends_with("/?dragon=E----------hollow")
  expect picture(open_page(address: "/?dragon=E----------hollow")) == dragon
}

test "a visitor leaves the player's egg and roost alone" {
  set_time_limit(120s)
  _ = open_with_egg("E-")
  tab = open_page(address: "/?dragon=SE----------ledge")
  expect tab.is_visible("My left wing is enormous.") and tab.is_visible("red scales")
  tab.click("Back to my egg")
  tab.reload()
  expect tab.is_visible("Day 2 of 10") and tab.is_visible("Roost (0)")
}

test "a broken link says so, and the game goes on" {
  set_time_limit(120s)
  tab = open_page(address: "/?dragon=E---")
  expect tab.screen().contains("That link has no dragon in it.") and tab.is_visible("Day 1 of 10")
}

// The player has the egg E- in Warm Hollow, and a dragon with stars from each of these nests.
fn open_with_stars(starred: [Nest]) -> BrowserTab {
  codes = starred.map(nest => "{mothers_way(nest)}{nest.name}")
  open_with_save(Save(eggs: [("hollow", "E-")], roost: codes))
}

fn nest_named(tab: BrowserTab) -> Text { text_of(tab, ".tools button:first-child") }

test "a dragon's page names its own nest, and leads back to the player's egg" {
  set_time_limit(120s)
  tab = open_with_stars([:hollow])
  tab.visit("/?dragon=SENE----------geysers")
  expect nest_named(tab) == "Nest 5: Geyser Field" and not tab.is_visible("Next nest")
  tab.click("Back to my egg")
  expect nest_named(tab) == "Nest 1: Warm Hollow" and tab.is_visible("Day 2 of 10")
  expect picture(tab).ends_with("column 4, row 3, with its left wing underneath.")
}

test "with a star in the dragon's nest, Next nest leads to the one after that" {
  set_time_limit(120s)
  tab = open_with_stars([:hollow, :geysers])
  tab.visit("/?dragon=SENE----------geysers")
  tab.click("Next nest")
  expect nest_named(tab) == "Nest 6: The Caldera"
}

fn expect_page_of(tab: BrowserTab, nest: Nest, has_star: Bool) {
  before = read_save(tab)
  await_answer()
  expect nest_named(tab) == "Nest {Int(nest) + 1}: {nest.title}"
  expect tab.is_visible("Next nest") == (has_star and nest != :caldera)
  expect read_save(tab) == before
  if tab.is_visible("Next nest") {
    tab.click("Next nest")
    expect nest_named(tab).starts_with("Nest {Int(nest) + 2}:")
  }
}

test "any nest's dragon, from a link or the roost, goes by that nest and its stars alone" {
  set_time_limit(120s)
  nest = each(Nest.all)
  tab = open_with_stars(Nest.all.filter(other => other != nest))
  tab.visit("/?dragon={mothers_way(nest)}{nest.name}")
  expect_page_of(tab, nest, false)
  tab.close()

  from_roost = open_with_stars([nest])
  from_roost.click("Roost (1)")
  from_roost.click(css(".gallery button"))
  expect_page_of(from_roost, nest, true)
}

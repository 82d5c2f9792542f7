import test_tabs { BrowserTab, css, wait }
import ../art/shapes { at }
import ../player {
  await_answer, color_at, hex_at, nest_named, open_cave, open_page, open_with_egg, open_with_stars,
  picture, play, read_save, text_of,
}
import ../rules/nests { Nest }
import ../rules/sample_eggs { mothers_way }

with test_tabs

test "an egg that's left on one vent hatches with one enormous wing, and its diary says why" {
  set_time_limit(120s)
  tab = open_cave()
  play(tab, "E---------")
  expect not tab.is_visible("Hatch the egg")
  play(tab, "-")
  tab.click("Hatch the egg")
  expect picture(tab).ends_with("the Lopsided, a dragon that walks.")
  expect text_of(tab, ".decision").starts_with("One wing is far bigger than the other.")
  expect tab.texts(css(".diary ul li"))[0].starts_with(
    "My left wing is enormous. It formed at the egg's left side on days 1 to 3, and got 9 heat from a vent on nights 1, 2 and 3."
  )
  nights = tab.texts(css(".diary ol li"))
  expect nights[2] == "I slept with my left wing over a vent. My left wing took 3 heat."
  expect nights[3] == "I slept with my left wing over a vent. Nothing grew."

  // While it stretches, a pale blue wing covers the sky on one side only.
  wait(4s)
  expect hex_at(tab, at(640.0, 480.0)) == "9fcdf0"
  expect color_at(tab, at(320.0, 480.0)).b < 180
}

test "the diary of a dragon from an old link tells of its geyser" {
  set_time_limit(120s)
  tab = open_page(address: "/?dragon=SENE----------geysers")
  expect tab.texts(css(".diary ul li"))[0]
    == "My horns are full-grown. They formed at the egg's tip on days 1 to 3, and got 6 heat from a"
      + " geyser on nights 1 and 3. The geyser slept on night 2."
      + " The heat on nights 5, 7 and 9 came too late."
  expect tab.texts(css(".diary ol li"))[..2] == [
    "I slept with my horns over a geyser. My horns took 3 heat.",
    "I slept with my horns on a sleeping geyser. Nothing grew.",
  ]
}

test "a well-turned egg hatches a flyer that grants every wish" {
  set_time_limit(120s)
  tab = open_cave()
  play(tab, "-E--NN--SEE---ES-WS-")
  tab.click("Hatch the egg")
  expect picture(tab).ends_with("a dragon that flies.")
  expect tab.count(css(".granted")) == 3
  tab.click("Raise an egg")
  expect tab.is_visible("Day 1 of 10") and tab.count(css(".granted")) == 0
}

test "a double press on Hatch doesn't try again, though on a phone that takes its place" {
  set_time_limit(120s)
  tab = open_with_egg("E--ESE--WNES--WNW-EES---")
  tab.resize(844, 390)
  await_answer()
  tab.double_click("Hatch the egg")
  expect tab.is_visible("Try again from day 10")
}

test "with a star in the dragon's nest, Next nest leads to the one after that" {
  set_time_limit(120s)
  tab = open_with_stars([:hollow, :geysers])
  tab.visit("/?dragon=SENE----------geysers")
  tab.click("Next nest")
  expect nest_named(tab) == "Nest 6: The Caldera"
}

fn expect_page_of(tab: BrowserTab, nest: Nest, has_star: Bool) {
  before = read_save(tab)
  await_answer()
  expect nest_named(tab) == "Nest {Int(nest) + 1}: {nest.title}"
  expect tab.is_visible("Next nest") == (has_star and nest != :caldera)
  expect read_save(tab) == before
  if tab.is_visible("Next nest") {
    tab.click("Next nest")
    expect nest_named(tab).starts_with("Nest {Int(nest) + 2}:")
  }
}

test "any nest's dragon, from a link or the roost, goes by that nest and its stars alone" {
  set_time_limit(120s)
  nest = each(Nest.all)
  tab = open_with_stars(Nest.all.filter(other => other != nest))
  tab.visit("/?dragon={mothers_way(nest)}{nest.name}")
  expect_page_of(tab, nest, false)
  tab.close()

  from_roost = open_with_stars([nest])
  from_roost.click("Roost (1)")
  from_roost.click(css(".gallery button"))
  expect_page_of(from_roost, nest, true)
}

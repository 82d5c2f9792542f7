// Asking the mother, on the page. rules/guidance.tests tries the routes that she picks.
import test_tabs { BrowserTab, css }
import ../player {
  Save, her_words, nest_named, obey_mother, open_page, open_with_advice, open_with_outlook,
  open_with_save, picture, play, read_save, text_of,
}

with test_tabs

test "M sets a new egg down, and her advice lasts until the night" {
  set_time_limit(120s)
  tab = open_page()
  expect her_words(tab) == "" and tab.texts(css(".counsel button")) == ["Ask the mother"]
  tab.press("m")
  expect picture(tab).starts_with("The cave.") and her_words(tab) == "Roll east, then rest."
  expect read_save(tab) is none and tab.is_disabled("Undo")
  play(tab, "E")
  expect her_words(tab) == "Rest here."
  play(tab, "-")
  expect her_words(tab) == ""
  play(tab, "-")
  tab.press("m")
  expect her_words(tab) == "Roll east, south and east, then rest."
}

test "her advice is renewed at once by each roll, and each roll that's undone" {
  set_time_limit(120s)
  tab = open_with_advice("NWWW", nest: "geysers")
  long_way = "Roll east, east, east, south, south, east, south and east, then rest."
  expect text_of(tab, ".words") == long_way
  for (key, words) in [
    ("up", long_way),
    ("right", "Roll east, east, south, south, east, south and east, then rest."),
    ("z", "Roll east, south, south, east, south and east, then rest."),
  ] {
    tab.press(key)
    expect text_of(tab, ".words") == words
  }
}

test "her advice goes when the day or the nest changes, or on Restart, and doesn't come back" {
  set_time_limit(120s)
  (moves, clicks) = each(
    ("E-", "Rest for the night, Undo night"),
    ("E-", "Undo night, Rest for the night"),
    ("E", "Nest 1: Warm Hollow, Crooked Ledge, Nest 2: Crooked Ledge, Warm Hollow"),
    ("E", "Restart, Start again"),
    ("E---", "Back to day 3, Go back"),
  )

  tab = open_with_advice(moves)
  expect her_words(tab) != ""
  for target in clicks.split_text(", ") { tab.click(target) }
  expect her_words(tab) == ""
}

test "it stays through a look at the lava, and a Restart that's declined" {
  set_time_limit(120s)
  tab = open_with_advice("E")
  for target in ["Hold to the lava", "Set the egg down", "Restart", "Cancel"] { tab.click(target) }
  expect her_words(tab) == "Rest here."
}

test "it stays through a visit to a dragon from another nest" {
  set_time_limit(120s)
  tab = open_with_save(Save(eggs: [("hollow", "E--")], roost: ["SENE----------geysers"]))
  tab.click("Ask the mother")
  expect her_words(tab) == "Roll east, south and east, then rest."
  tab.click("Roost (1)")
  tab.click(css(".gallery button"))
  expect nest_named(tab) == "Nest 5: Geyser Field" and her_words(tab) == ""
  tab.click("Back to my egg")
  expect her_words(tab) == "Roll east, south and east, then rest."
}

test "another tab's roll renews her advice, and its night ends it" {
  set_time_limit(120s)
  (first, second) = (open_with_advice("N"), open_page())
  play(second, "SE")
  expect her_words(first) == "Rest here." and her_words(second) == ""
  play(second, "-")
  expect her_words(first) == ""
}

test "yesterday's advice isn't given while she thinks about today's" {
  set_time_limit(120s)
  tab = open_with_advice("E-")
  expect her_words(tab) == "Rest here."
  play(tab, "-")
  tab.press("m")
  expect text_of(tab, ".words") == "She's thinking…"
  expect her_words(tab) == "Roll east, south and east, then rest."
}

test "she can't be asked on hatching day, or when no wish can come true" {
  set_time_limit(120s)
  (nest, moves) = each(("geysers", "SENE-------"), ("hollow", "E--ESE--WNES--WNW-EES--N-"))
  tab = open_with_outlook(moves, nest: nest)
  expect tab.is_disabled("Ask the mother")
  tab.press("h")
  tab.press("m")
  expect her_words(tab) == "" and picture(tab).starts_with("The egg, held against the lava.")
  tab.click("Undo night")
  expect tab.is_enabled("Ask the mother") and her_words(tab) == ""
}

test "if she's asked just before the last wish is found to be lost, she says nothing" {
  set_time_limit(120s)
  tab = open_with_outlook("SENE------", nest: "geysers")
  play(tab, "-")
  tab.press("m")
  expect her_words(tab) == "" and tab.is_disabled("Ask the mother")
}

test "a player who does as her words say earns all three stars" {
  set_time_limit(120s)
  tab = open_with_outlook("", nest: "caldera")
  for _ in 0..10 {
    obey_mother(tab)
    tab.click("Rest for the night")
  }

  tab.click("Hatch the egg")
  expect read_save(tab)?.roost == ["SSE-EN-WSEE-EEEN-WNW-ESSW-SENW--WWN--caldera"]
  tab.click("Roost (1)")
  expect tab.count(css("dialog .earned")) == 3
}

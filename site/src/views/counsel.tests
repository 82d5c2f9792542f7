// Asking the mother, on the page. rules/guidance.tests tries the routes that she picks.
import test_tabs { BrowserTab, css }
import ../player {
  Save, await_answer, open_page, open_phone, open_with_advice, open_with_outlook, picture, play,
  read_save, text_of, write_save,
}

with test_tabs

fn her_words(tab: BrowserTab) -> Text {
  await_answer()
  text_of(tab, ".words")
}

test "M sets a new egg down, and her advice lasts until the night" {
  set_time_limit(120s)
  tab = open_page()
  expect her_words(tab) == "" and tab.texts(css(".counsel button")) == ["Ask the mother"]
  tab.press("m")
  expect picture(tab).starts_with("The cave.") and her_words(tab) == "Roll east, then rest."
  expect read_save(tab) is none and tab.is_disabled("Undo")
  play(tab, "E")
  expect her_words(tab) == "Rest here."
  play(tab, "-")
  expect her_words(tab) == ""
  play(tab, "-")
  tab.press("m")
  expect her_words(tab) == "Roll east, south and east, then rest."
}

test "her advice is renewed at once by each roll, and each roll that's undone" {
  set_time_limit(120s)
  tab = open_with_advice("NWWW", nest: "geysers")
  long_way = "Roll east, east, east, south, south, east, south and east, then rest."
  expect text_of(tab, ".words") == long_way
  for (key, words) in [
    ("up", long_way),
    ("right", "Roll east, east, south, south, east, south and east, then rest."),
    ("z", "Roll east, south, south, east, south and east, then rest."),
  ] {
    tab.press(key)
    expect text_of(tab, ".words") == words
  }
}

test "her advice goes when the day or the nest changes, or on Restart, and doesn't come back" {
  set_time_limit(120s)
  (moves, clicks) = each(
    ("E-", "Rest for the night, Undo night"),
    ("E-", "Undo night, Rest for the night"),
    ("E", "Nest 1: Warm Hollow, Crooked Ledge, Nest 2: Crooked Ledge, Warm Hollow"),
    ("E", "Restart, Start again"),
    ("E---", "Back to day 3, Go back"),
  )

  tab = open_with_advice(moves)
  expect her_words(tab) != ""
  for target in clicks.split_text(", ") { tab.click(target) }
  expect her_words(tab) == ""
}

test "it stays through a look at the lava, and a Restart that's declined" {
  set_time_limit(120s)
  tab = open_with_advice("E")
  for target in ["Hold to the lava", "Set the egg down", "Restart", "Cancel"] { tab.click(target) }
  expect her_words(tab) == "Rest here."
}

test "another tab's roll renews her advice, and its night ends it" {
  set_time_limit(120s)
  (first, second) = (open_with_advice("N"), open_page())
  play(second, "SE")
  expect her_words(first) == "Rest here." and her_words(second) == ""
  play(second, "-")
  expect her_words(first) == ""
}

test "yesterday's advice isn't given while she thinks about today's" {
  set_time_limit(120s)
  tab = open_with_advice("E-")
  expect her_words(tab) == "Rest here."
  play(tab, "-")
  tab.press("m")
  expect text_of(tab, ".words") == "She's thinking…"
  expect her_words(tab) == "Roll east, south and east, then rest."
}

test "she can't be asked on hatching day, or when no wish can come true" {
  set_time_limit(120s)
  (nest, moves) = each(("geysers", "SENE-------"), ("hollow", "E--ESE--WNES--WNW-EES--N-"))
  tab = open_with_outlook(moves, nest: nest)
  expect tab.is_disabled("Ask the mother")
  tab.press("h")
  tab.press("m")
  expect her_words(tab) == "" and picture(tab).starts_with("The egg, held against the lava.")
  tab.click("Undo night")
  expect tab.is_enabled("Ask the mother") and her_words(tab) == ""
}

test "if she's asked just before the last wish is found to be lost, she says nothing" {
  set_time_limit(120s)
  tab = open_with_outlook("SENE------", nest: "geysers")
  play(tab, "-")
  tab.press("m")
  expect her_words(tab) == "" and tab.is_disabled("Ask the mother")
}

test "a player who does as her words say earns all three stars" {
  set_time_limit(120s)
  tab = open_with_outlook("", nest: "caldera")
  for _ in 0..10 {
    tab.press("m")
    for word in her_words(tab).replace(",", "").words() {
      if word is "north" | "east" | "south" | "west" { tab.click("Roll {word}") }
    }

    tab.click("Rest for the night")
  }

  tab.click("Hatch the egg")
  expect read_save(tab)?.roost == ["SSE-EN-WSEE-EEEN-WNW-ESSW-SENW--WWN--caldera"]
  tab.click("Roost (1)")
  expect tab.count(css("dialog .earned")) == 3
}

// It has lost a wish, and is as far as it can be from where she'd have it.
const stray = Save(nest: "geysers", eggs: [("geysers", "-SSEN")])

test "on a phone either way up, the cave, Rest and all that she says are in view together" {
  set_time_limit(120s)
  (width, height) = each((390, 844), (844, 390))
  tab = open_phone(width, height, save: stray)
  await_answer()
  tab.tap("Ask the mother")
  expect her_words(tab).split(',').list().size == 8

  parts = ".stage canvas, .actions button, .forecast, .outlook, .words, .offers button"
  boxes = tab.bounding_boxes(css(parts))
  expect boxes.size == 10 and tab.bounding_box(css(".masthead")).y == 0.0
  for i, box in boxes {
    (right, bottom) = (box.x + box.width, box.y + box.height)
    expect box.x >= 0.0 and box.y >= 0.0 and right <= F64(width) and bottom <= F64(height)
    expect boxes[i + 1..].all(other => {
      other.x >= right
        or other.y >= bottom
        or other.x + other.width <= box.x
        or other.y + other.height <= box.y
    })
  }
}

test "her longest route and the way back fit any window, and move no control" {
  set_time_limit(120s)
  for (width, height) in [
    (320, 568), (390, 844), (568, 320), (667, 375), (844, 390), (932, 430), (1280, 800),
  ] {
    tab = open_with_outlook("", nest: "geysers")
    tab.resize(width, height)
    controls = css(".actions button, .offers button:first-child")
    places = tab.bounding_boxes(controls)
    write_save(tab, stray)
    tab.press("m")
    expect her_words(tab).split(',').list().size == 8 and tab.count(css(".offers button")) == 2
    is_cut_off =
      tab.overflows_horizontally(css("html, .counsel, .tidings, .offers button, .wishes li"))
    expect (width, is_cut_off, tab.bounding_boxes(controls)) == (width, false, places)
    tab.close()
  }
}

test "a laptop shows the whole page without scrolling, lost wishes and all" {
  set_time_limit(120s)
  tab = open_with_outlook("E------")
  for (width, height) in [(1280, 720), (1280, 800), (1366, 657), (1920, 950)] {
    tab.resize(width, height)
    expect (height, tab.bounding_box(css(".page")).height <= F64(height)) == (height, true)
  }
}

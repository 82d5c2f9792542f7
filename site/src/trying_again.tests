// Trying again from a dragon's page.
import test_tabs { BrowserTab, css }
import ./player {
  Save, await_answer, day_and_rolls, open_page, open_with_outlook, open_with_save, picture, play,
  read_save, text_of, write_save,
}

with test_tabs

const lopsided = "E----------hollow"
const horned = "SENE----------geysers"
const perfect = "E--ESE--WNES--WNW-EES--N-hollow"

fn offer(tab: BrowserTab) -> Text { text_of(tab, ".farewell .again") }

// The organs that have had any heat, in the order that they form.
fn warmed(tab: BrowserTab) -> List<Text> {
  (organs, totals) = (tab.texts(css(".calendar .organ")), tab.texts(css(".total")))
  var found = List<Text>()
  for i, total in totals {
    if not total.starts_with("0 ") { found.push("{organs[i]} {total.cut(' ').0}") }
  }

  found
}

fn hatch_in_hollow(moves: Str) -> BrowserTab {
  tab = open_with_outlook(moves)
  tab.click("Hatch the egg")
  tab
}

fn follow_link(code: Str) -> BrowserTab {
  tab = open_page(address: "/?dragon={code}")
  await_answer()
  tab
}

fn meet_newest(tab: BrowserTab) {
  tab.click(css(".tools button:nth-child(2)"))
  tab.click(css(".gallery button:first-child"))
  await_answer()
}

// The egg is as the lopsided dragon's was on day 3, and the dragon is still in the roost.
fn expect_lopsided_tried_again(tab: BrowserTab) {
  await_answer()
  expect read_save(tab) == Save(eggs: [("hollow", "E--")], roost: [lopsided])
  expect picture(tab).starts_with("The cave. The egg is in column 4, row 3,")
  expect day_and_rolls(tab) == "Day 3 of 10 | 4 rolls left" and warmed(tab) == ["Left wing 6"]
  expect text_of(tab, ".outlook") == "3 wishes can still come true."
  expect tab.count(css(".wishes .lost")) == 0
  expect tab.is_enabled("Undo night") and tab.is_visible("Roost (1)")
}

test "one press gives a hatchling's egg back, and it lasts through a reload and Undo" {
  set_time_limit(120s)
  tab = hatch_in_hollow("E----------")
  expect tab.count(css(".wishes .lost")) == 3
  tab.click("Try again from day 3")
  expect_lopsided_tried_again(tab)
  tab.reload()
  expect_lopsided_tried_again(tab)
  for (undo, then) in [
    ("Undo night", "Day 2 of 10 | 4 rolls left"),
    ("Undo night", "Day 1 of 10 | 3 rolls left"),
    ("Undo roll", "Day 1 of 10 | 4 rolls left"),
  ] {
    tab.click(undo)
    expect day_and_rolls(tab) == then
  }
}

test "a slip on the last night is mended in one day, and the new dragon has no such button" {
  set_time_limit(120s)
  tab = hatch_in_hollow("E--ESE--WNES--WNW-EES---")
  expect tab.count(css(".wishes .granted")) == 2
  tab.click("Try again from day 10")
  expect picture(tab).ends_with("column 6, row 4, with its fire gland underneath.")
  tab.click("Ask the mother")
  await_answer()
  expect text_of(tab, ".words") == "Roll north, then rest."
  play(tab, "N-")
  tab.click("Hatch the egg")
  await_answer()
  expect tab.count(css(".wishes .granted")) == 3 and tab.is_visible("Roost (2)")
  expect offer(tab) == ""
}

test "the same handling again gives the same dragon, which counts once" {
  set_time_limit(120s)
  tab = hatch_in_hollow("E----------")
  dragon = picture(tab)
  tab.click("Try again from day 3")
  play(tab, "--------")
  tab.click("Hatch the egg")
  expect picture(tab) == dragon
    and read_save(tab) == Save(eggs: [("hollow", "")], roost: [lopsided])
}

test "a dragon from the roost is tried again in its own nest, and other eggs are left alone" {
  set_time_limit(120s)
  tab = open_with_save(Save(eggs: [("hollow", "E-")], roost: [horned]))
  meet_newest(tab)
  tab.click("Try again from day 2")
  expect tab.is_visible("Nest 5: Geyser Field") and tab.is_visible("Day 2 of 10")
  expect picture(tab).contains("column 6, row 3,") and warmed(tab) == ["Horns 3"]
  expect read_save(tab)
    == Save(nest: "geysers", eggs: [("hollow", "E-"), ("geysers", "SENE-")], roost: [horned])
}

test "a friend's dragon can be tried again, and earns nothing until the egg hatches here" {
  set_time_limit(120s)
  tab = follow_link("ESWS-E-ESEN-EENN-------ledge")
  expect offer(tab) == "Try again from day 6" and read_save(tab) is none
  tab.click("Try again from day 6")
  expect tab.is_visible("Nest 2: Crooked Ledge") and tab.is_visible("Day 6 of 10")
  expect picture(tab).contains("column 6, row 2,")
  expect warmed(tab) == ["Fire gland 2", "Left wing 8"]
  expect read_save(tab) == Save(nest: "ledge", eggs: [("ledge", "ESWS-E-ESEN-EENN--")])
  tab.click("Nest 2: Crooked Ledge")
  expect tab.is_visible("Roost (0)") and tab.count(css("dialog .earned")) == 0

  tab.click("Crooked Ledge")
  play(tab, "WNES--ESWN---")
  tab.click("Hatch the egg")
  tab.click("Nest 2: Crooked Ledge")
  expect tab.is_visible("Roost (1)") and tab.count(css("dialog .earned")) == 3
}

test "from day 1 it's a new egg, held to the lava" {
  set_time_limit(120s)
  tab = follow_link("SEE-------WN-WSES--caldera")
  expect text_of(tab, ".wishes em") == "Out of reach since night 4 | Out of reach since night 8"
  tab.click("Try again from day 1")
  expect tab.is_visible("Nest 6: The Caldera") and tab.is_disabled("Undo")
  expect picture(tab).starts_with("The egg, held against the lava.")
  expect day_and_rolls(tab) == "Day 1 of 10 | 4 rolls left"
}

test "no dragon's page shows another's day, even for a moment" {
  set_time_limit(120s)
  tab = open_with_save(Save(eggs: [("hollow", "E--N-S-")], roost: [perfect, horned, lopsided]))
  await_answer()
  for (position, label) in [(1, "Try again from day 3"), (2, "Try again from day 2"), (3, "")] {
    tab.click("Roost (3)")
    tab.click(css(".gallery button:nth-child({position})"))
    expect offer(tab) == ""
    always(() => offer(tab) == "" or offer(tab) == label, () => await_answer())
    expect offer(tab) == label
  }
}

test "the mother waits to be asked, even if she'd been asked on that day in that nest" {
  set_time_limit(120s)
  tab = open_with_save(Save(eggs: [("hollow", "E--")], roost: [lopsided]))
  tab.click("Ask the mother")
  await_answer()
  expect text_of(tab, ".words") == "Roll east, south and east, then rest."
  meet_newest(tab)

  // The nest already holds this very egg, so there's nothing to agree to.
  tab.click("Try again from day 3")
  expect_lopsided_tried_again(tab)
  expect text_of(tab, ".words") == "" and not picture(tab).contains("route")
}

test "an egg that's being raised in the dragon's nest is replaced only after a yes" {
  set_time_limit(120s)
  (showing, moves) =
    each(("hollow", "N"), ("hollow", "E--N"), ("ledge", "E-"), ("ledge", "E--NN--SEE------"))

  tab = open_with_save(Save(nest: showing, eggs: [("hollow", moves)], roost: [lopsided]))
  meet_newest(tab)
  before = (tab.screen(), read_save(tab))
  tab.click("Try again from day 3")
  expect tab.is_visible("Replace your egg in Warm Hollow?")
  tab.click("Cancel")
  expect (tab.screen(), read_save(tab)) == before

  tab.click("Try again from day 3")
  tab.click("Replace it")
  expect_lopsided_tried_again(tab)
  play(tab, "-")
  expect tab.is_visible("Day 4 of 10")
}

fn expect_other_tabs_egg(tab: BrowserTab, moves: Str) {
  expect tab.screen().contains("had changed in another tab")
  expect picture(tab).starts_with("The cave.") and tab.is_visible("Nest 1: Warm Hollow")
  tab.click("Roll west")
  expect read_save(tab) == Save(eggs: [("hollow", "{moves}W")])
}

test "a yes isn't taken for an egg that another tab has changed since" {
  set_time_limit(120s)
  (second, first) = (open_with_outlook("N-"), follow_link(lopsided))
  first.click("Try again from day 3")
  play(second, "--")
  first.click("Replace it")
  expect_other_tabs_egg(first, "N---")
}

test "a tab that missed a save doesn't take the dragon's nest for empty" {
  set_time_limit(120s)
  (code, label) =
    each((lopsided, "Try again from day 3"), ("----------hollow", "Try again from day 2"))
  tab = follow_link(code)
  write_save(tab, Save(eggs: [("hollow", "N-")]), is_heard: false)
  tab.click(label)
  expect_other_tabs_egg(tab, "N-")
}

test "trying again works when nothing can be saved" {
  set_time_limit(120s)
  tab = follow_link(horned)
  tab.set_storage_full(true)
  tab.click("Try again from day 2")
  play(tab, "-")
  expect tab.is_visible("Nest 5: Geyser Field") and tab.is_visible("Day 3 of 10")
}

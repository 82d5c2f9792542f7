import test_tabs { BrowserTab, css }
import ./player {
  Save, await_answer, day_and_rolls, open_page, open_with_outlook, open_with_save, picture, play,
  read_save, saved_moves, text_of,
}

with test_tabs

const waiting = "Its mother is looking ahead…"
const flight_lost = "a dragon that flies | Out of reach since night 3"

fn dimmed(tab: BrowserTab) -> Text { text_of(tab, ".wishes .lost :is(b, em)") }

test "the outlook counts down, and each wish names the night that lost it" {
  set_time_limit(120s)
  tab = open_with_outlook("")
  for (moves, line, lost) in [
    ("", "3 wishes can still come true.", ""),
    ("E--", "3 wishes can still come true.", ""),
    ("-", "2 wishes can still come true.", flight_lost),
    ("--", "2 wishes can still come true.", flight_lost),
    (
      "-",
      "1 wish can still come true.",
      "{flight_lost} | a full-grown tail | Out of reach since night 6",
    ),
  ] {
    play(tab, moves)
    await_answer()
    expect (text_of(tab, ".outlook"), dimmed(tab)) == (line, lost)
  }
}

test "no wish is dimmed while each alone is within reach" {
  set_time_limit(120s)
  tab = open_with_outlook("-", nest: "caldera")
  expect text_of(tab, ".outlook") == "2 wishes can still come true." and dimmed(tab) == ""
}

test "undoing a night brings back the wish that it lost" {
  set_time_limit(120s)
  tab = open_with_outlook("SENE-------", nest: "geysers")
  expect text_of(tab, ".outlook") == "No wish can come true now."
  expect dimmed(tab).contains("fire gland | Out of reach since night 7")
  tab.click("Undo night")
  expect text_of(tab, ".outlook") == "1 wish can still come true."
  expect not dimmed(tab).contains("fire gland")
}

test "a roll away from the only good spots changes nothing, even for a moment" {
  set_time_limit(120s)
  tab = open_with_outlook("", nest: "geysers")
  always(
    () => text_of(tab, ".outlook") == "3 wishes can still come true.",
    () => {
      play(tab, "NWWW")
      await_answer()
    },
  )
}

test "an earlier egg's answer is never shown, though a wish that's lost stays lost" {
  set_time_limit(120s)
  tab = open_with_outlook("E-----")
  play(tab, "-")
  expect (text_of(tab, ".outlook, .news"), dimmed(tab)) == ("{waiting} | ", flight_lost)

  // The nest changes before that answer has come.
  tab.click("Nest 1: Warm Hollow")
  tab.click("The Caldera")
  always(
    () => dimmed(tab) == ""
      and text_of(tab, ".outlook") is "Its mother is looking ahead…"
        | "3 wishes can still come true.",
    () => await_answer(),
  )
  expect text_of(tab, ".outlook") == "3 wishes can still come true."
}

test "the outlook follows the nights that are spent in another tab" {
  set_time_limit(120s)
  (first, second) = (open_with_outlook("E--"), open_page())
  play(second, "-")
  await_answer()
  expect text_of(first, ".outlook") == "2 wishes can still come true."
  expect dimmed(first) == flight_lost
}

test "a screen reader hears the outlook only when it changes" {
  set_time_limit(120s)
  tab = open_with_outlook("E-")
  var heard = List<Text>(), last = ""
  for key in ["h", "h", "r", "up", "down", "r", "r", "z", "z", "z", "r", "r"] {
    tab.press(key)
    for _ in 0..2 {
      now = text_of(tab, ".counsel [role=status]:is(.news, .outlook)")
      if now != last and now != "" { heard.push(now) }
      last = now
      await_answer()
    }
  }

  expect heard == [3, 2, 3, 2].map(best => "{best} wishes can still come true.")
  expect tab.count(css(":is([aria-live], [role=status]) .outlook")) == 0
}

const igder = "SEE-------WN-WSES--caldera"

fn expect_igders_page(tab: BrowserTab) {
  await_answer()
  expect picture(tab).starts_with("Igder the Lopsided,")
  expect dimmed(tab)
    == "a dragon that flies | Out of reach since night 4"
      + " | an enormous fire gland | Out of reach since night 8"
  expect text_of(tab, ".wishes .granted b") == "enormous horns"
  expect tab.count(css(".counsel, .outlook")) == 0 and not tab.is_visible("Ask the mother")
}

test "a link's dragon tells when it missed each wish, and nothing is saved" {
  set_time_limit(120s)
  tab = open_page(address: "/?dragon={igder}")
  expect_igders_page(tab)
  expect read_save(tab) is none
}

test "so does a dragon from the roost, and the player's own egg then has its own outlook" {
  set_time_limit(120s)
  tab = open_with_save(Save(eggs: [("hollow", "E---")], roost: [igder]))
  tab.click("Roost (1)")
  tab.click(css(".gallery button"))
  expect_igders_page(tab)
  tab.click("Back to my egg")
  await_answer()
  expect dimmed(tab) == flight_lost
}

test "the outlook stays until the egg hatches, and the hatchling keeps its lost wishes" {
  set_time_limit(120s)
  tab = open_with_outlook("E------EES-WNES--N-")
  lost = "{flight_lost} | a full-grown tail | Out of reach since night 6"
  expect (text_of(tab, ".outlook"), dimmed(tab)) == ("1 wish can still come true.", lost)
  tab.click("Hatch the egg")
  expect (text_of(tab, ".outlook"), dimmed(tab)) == ("", lost)
  expect text_of(tab, ".wishes .granted b") == "a full-grown fire gland"
}

fn way_back(tab: BrowserTab) -> List<Text> {
  tab.texts(css(".counsel button")).filter(label => label.starts_with("Back"))
}

test "the way back is to the last morning with all three wishes, and only once they're not" {
  set_time_limit(120s)
  (nest, moves, labels) = each(
    ("hollow", "", ""),
    ("hollow", "E--NWW", ""),
    ("hollow", "E--ESE--WNES--WNW-EES--N-", ""),
    ("hollow", "E---", "Back to day 3"),
    ("hollow", "E----------", "Back to day 3"),
    ("caldera", "-", "Back to day 1"),
    ("geysers", "SENE-------", "Back to day 2"),
  )

  expect way_back(open_with_outlook(moves, nest: nest)).join(" | ") == labels
}

fn expect_gone_back_to_day_3(tab: BrowserTab) {
  await_answer()
  expect saved_moves(tab) == "E--"
  expect day_and_rolls(tab) == "Day 3 of 10 | 4 rolls left"
  expect tab.texts(css(".total"))[0] == "6 full-grown"
  expect text_of(tab, ".outlook") == "3 wishes can still come true." and dimmed(tab) == ""
  expect tab.is_enabled("Undo night") and way_back(tab) == []
}

test "going back asks first, and leaves the egg as it was that morning" {
  set_time_limit(120s)
  tab = open_with_outlook("E------N")
  before = (tab.screen(), read_save(tab))
  tab.click("Back to day 3")
  expect tab.is_visible("Go back to day 3?")
  tab.click("Cancel")
  expect (tab.screen(), read_save(tab)) == before

  tab.click("Back to day 3")
  tab.click("Go back")
  expect_gone_back_to_day_3(tab)
  tab.reload()
  expect_gone_back_to_day_3(tab)
  tab.click("Undo night")
  expect tab.is_visible("Day 2 of 10")
}

test "going back drops that day's rolls too, and leaves other eggs and the roost alone" {
  set_time_limit(120s)
  tab = open_with_save(Save(eggs: [("hollow", "E--N-S-"), ("ledge", "SE-")], roost: [igder]))
  await_answer()
  tab.click("Back to day 4")
  tab.click("Go back")
  expect read_save(tab) == Save(eggs: [("hollow", "E--N-"), ("ledge", "SE-")], roost: [igder])
}

test "a yes to going back isn't taken for an egg that another tab has changed since" {
  set_time_limit(120s)
  first = open_with_outlook("E------")
  first.click("Back to day 3")
  second = open_page()
  play(second, "N-")
  first.click("Go back")
  expect first.screen().contains("had changed in another tab")
  expect first.is_visible("Day 8 of 10") and second.is_visible("Day 8 of 10")
}

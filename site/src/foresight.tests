// The outlook, and the wishes that are out of reach. views/counsel.tests asks the mother.
import test_tabs { BrowserTab, css }
import ./player {
  Save, await_answer, dimmed, open_page, open_with_outlook, open_with_save, picture, play,
  read_save, text_of,
}

with test_tabs

const waiting = "Its mother is looking ahead…"
const flight_lost = "a dragon that flies | Out of reach since night 3"

test "the outlook counts down, and each wish names the night that lost it" {
  set_time_limit(120s)
  tab = open_with_outlook("")
  for (moves, line, lost) in [
    ("", "3 wishes can still come true.", ""),
    ("E--", "3 wishes can still come true.", ""),
    ("-", "2 wishes can still come true.", flight_lost),
    ("--", "2 wishes can still come true.", flight_lost),
    (
      "-",
      "1 wish can still come true.",
      "{flight_lost} | a full-grown tail | Out of reach since night 6",
    ),
  ] {
    play(tab, moves)
    await_answer()
    expect (text_of(tab, ".outlook"), dimmed(tab)) == (line, lost)
  }
}

test "no wish is dimmed while each alone is within reach" {
  set_time_limit(120s)
  tab = open_with_outlook("-", nest: "caldera")
  expect text_of(tab, ".outlook") == "2 wishes can still come true." and dimmed(tab) == ""
}

test "undoing a night brings back the wish that it lost" {
  set_time_limit(120s)
  tab = open_with_outlook("SENE-------", nest: "geysers")
  expect text_of(tab, ".outlook") == "No wish can come true now."
  expect dimmed(tab).contains("fire gland | Out of reach since night 7")
  tab.click("Undo night")
  expect text_of(tab, ".outlook") == "1 wish can still come true."
  expect not dimmed(tab).contains("fire gland")
}

test "a roll away from the only good spots changes nothing, even for a moment" {
  set_time_limit(120s)
  tab = open_with_outlook("", nest: "geysers")
  always(
    () => text_of(tab, ".outlook") == "3 wishes can still come true.",
    () => {
      play(tab, "NWWW")
      await_answer()
    },
  )
}

test "an earlier egg's answer is never shown, though a wish that's lost stays lost" {
  set_time_limit(120s)
  tab = open_with_outlook("E-----")
  play(tab, "-")
  expect (text_of(tab, ".outlook, .news"), dimmed(tab)) == ("{waiting} | ", flight_lost)

  // The nest changes before that answer has come.
  tab.click("Nest 1: Warm Hollow")
  tab.click("The Caldera")
  always(
    () => dimmed(tab) == ""
      and text_of(tab, ".outlook") is "Its mother is looking ahead…"
        | "3 wishes can still come true.",
    () => await_answer(),
  )
  expect text_of(tab, ".outlook") == "3 wishes can still come true."
}

test "the outlook follows the nights that are spent in another tab" {
  set_time_limit(120s)
  (first, second) = (open_with_outlook("E--"), open_page())
  play(second, "-")
  await_answer()
  expect text_of(first, ".outlook") == "2 wishes can still come true."
  expect dimmed(first) == flight_lost
}

test "a screen reader hears the outlook only when it changes" {
  set_time_limit(120s)
  tab = open_with_outlook("E-")
  var heard = List<Text>(), last = ""
  for key in ["h", "h", "r", "up", "down", "r", "r", "z", "z", "z", "r", "r"] {
    tab.press(key)
    for _ in 0..2 {
      now = text_of(tab, ".counsel [role=status]:is(.news, .outlook)")
      if now != last and now != "" { heard.push(now) }
      last = now
      await_answer()
    }
  }

  expect heard == [3, 2, 3, 2].map(best => "{best} wishes can still come true.")
  expect tab.count(css(":is([aria-live], [role=status]) .outlook")) == 0
}

const igder = "SEE-------WN-WSES--caldera"

fn expect_igders_page(tab: BrowserTab) {
  await_answer()
  expect picture(tab).starts_with("Igder the Lopsided,")
  expect dimmed(tab)
    == "a dragon that flies | Out of reach since night 4"
      + " | an enormous fire gland | Out of reach since night 8"
  expect text_of(tab, ".wishes .granted b") == "enormous horns"
  expect tab.count(css(".counsel, .outlook")) == 0 and not tab.is_visible("Ask the mother")
}

test "a link's dragon tells when it missed each wish, and nothing is saved" {
  set_time_limit(120s)
  tab = open_page(address: "/?dragon={igder}")
  expect_igders_page(tab)
  expect read_save(tab) is none
}

test "so does a dragon from the roost, and the player's own egg then has its own outlook" {
  set_time_limit(120s)
  tab = open_with_save(Save(eggs: [("hollow", "E---")], roost: [igder]))
  tab.click("Roost (1)")
  tab.click(css(".gallery button"))
  expect_igders_page(tab)
  tab.click("Back to my egg")
  await_answer()
  expect dimmed(tab) == flight_lost
}

test "the outlook stays until the egg hatches, and the hatchling keeps its lost wishes" {
  set_time_limit(120s)
  tab = open_with_outlook("E------EES-WNES--N-")
  lost = "{flight_lost} | a full-grown tail | Out of reach since night 6"
  expect (text_of(tab, ".outlook"), dimmed(tab)) == ("1 wish can still come true.", lost)
  tab.click("Hatch the egg")
  expect (text_of(tab, ".outlook"), dimmed(tab)) == ("", lost)
  expect text_of(tab, ".wishes .granted b") == "a full-grown fire gland"
}

import test_tabs { BrowserTab, TestColor, css, wait }
import ../player { Save, open_page, open_with_egg, open_with_save, picture, play, text_of }

with test_tabs

test "an empty roost says how to fill it" {
  set_time_limit(120s)
  tab = open_page()
  tab.click("Roost (0)")
  expect text_of(tab, "dialog p").starts_with("Nobody lives here yet.")
}

test "the roost lists the newest dragon first, and each can be met again" {
  set_time_limit(120s)
  tab = open_with_egg("E--NN--SEE------")
  tab.click("Hatch the egg")
  flyer = picture(tab)
  tab.reload()
  play(tab, "E----------")
  tab.click("Hatch the egg")
  tab.click("Roost (2)")
  expect text_of(tab, ".gallery small") == "Warm Hollow · walks | Warm Hollow · flies"
  tab.click(css(".gallery button:last-child"))
  expect picture(tab) == flyer
}

test "the same handling counts once, even with a detour that was rolled back" {
  set_time_limit(120s)
  tab = open_with_save(Save(eggs: [("hollow", "E---------")], roost: ["E----------hollow"]))
  play(tab, "NS-")
  tab.click("Hatch the egg")
  expect tab.is_visible("Roost (1)")
}

// The point is in the picture's own units, of which a portrait is 960 across.
fn portrait_color(tab: BrowserTab, position: Int, x: F64, y: F64) -> TestColor {
  portrait = css(".gallery button:nth-child({position}) canvas")
  scale = tab.bounding_box(portrait).width / 960.0
  tab.color_at(portrait, x * scale, y * scale)
}

test "a portrait has its dragon's own stars, horns, tail, fire gland and scales" {
  set_time_limit(120s)
  horned_and_fiery = "SENE-SWSE-WNEN---WS-E-WWWS-EEE-WWW-geysers"
  red_and_long_tailed = "-SE----SEE-EENN-WSEN---ledge"
  tab = open_with_save(Save(roost: [red_and_long_tailed, horned_and_fiery]))
  tab.click("Roost (2)")
  expect tab.count(css(".gallery .earned")) == 6
  wait(500ms)
  expect [1, 2].map(n => portrait_color(tab, n, 531.0, 257.0).g > 160) == [true, false]
  flame = TestColor { r: 255, g: 209, b: 102, a: 255 }
  expect [1, 2].map(n => portrait_color(tab, n, 492.0, 480.0) == flame) == [true, false]
  red = TestColor { r: 226, g: 80, b: 74, a: 255 }
  expect portrait_color(tab, 2, 620.0, 560.0) == red
  expect portrait_color(tab, 1, 660.0, 580.0).r < 100
}

// How the page fits windows of each size, and what stays in view.
import test_tabs { BrowserTab, css, wait }
import ./player {
  Save, await_answer, her_words, open_cave, open_phone, open_with_egg, open_with_outlook, picture,
  play, write_save,
}

with test_tabs

test "the page fits a small phone" {
  set_time_limit(120s)
  tab = open_cave()
  play(tab, "E--")
  tab.resize(360, 700)
  expect not tab.overflows_horizontally(css("html"))
  expect not tab.overflows_horizontally(css(".calendar"))
}

test "any window shows the whole cave, has room to swipe past it, and cuts off no control" {
  set_time_limit(120s)
  tab = open_with_egg("E---")
  var misfits = List<(Int, Int)>()
  for width in [320, 360, 568, 667, 844, 932, 1280] {
    for height in [320, 390, 568, 800] {
      tab.resize(width, height)
      cave = tab.bounding_box(css(".stage canvas"))

      // A finger on the cave rolls the egg, so it has to go somewhere else to scroll.
      room = max(F64(width) - cave.x - cave.width, F64(height) - cave.height)
      is_cut_off = tab.overflows_horizontally(css("html, .panel, .calendar, .actions button"))
      if cave.height > F64(height) or room < 44.0 or is_cut_off { misfits.push((width, height)) }
    }
  }

  expect misfits == []
}

test "each of Undo's labels fits its button, and moves no other" {
  set_time_limit(120s)
  tab = open_cave()
  for width in [320, 353, 385, 1280] {
    tab.resize(width, 800)
    places = tab.bounding_boxes(css(".actions button"))
    for key in ["right", "r", "z", "z"] {
      tab.press(key)
      is_cut_off = tab.overflows_horizontally(css("html, .controls, .actions, .actions button"))
      expect (width, key, is_cut_off) == (width, key, false)
      expect tab.bounding_boxes(css(".actions button")) == places
    }
  }
}

test "on a phone that's turned sideways, a swipe at the edge scrolls down to the calendar" {
  set_time_limit(120s)
  tab = open_phone(844, 390)
  tab.finger_down(css(".stage canvas"), 100.0, 100.0)
  tab.finger_up()
  expect picture(tab).starts_with("The cave.")
  tab.finger_down(css("main"), 40.0, 320.0)
  tab.finger_move(css("main"), 40.0, 20.0)
  tab.finger_up()
  expect tab.bounding_box("Rest for the night").y < 390.0 and tab.is_disabled("Undo")
  expect tab.bounding_box(css(".legend")).y < 390.0
}

// It has lost a wish, and is as far as it can be from where she'd have it.
const stray = Save(nest: "geysers", eggs: [("geysers", "-SSEN")])

test "on a phone either way up, the cave, Rest and all that she says are in view together" {
  set_time_limit(120s)
  (width, height) = each((390, 844), (844, 390))
  tab = open_phone(width, height, save: stray)
  await_answer()
  tab.tap("Ask the mother")
  expect her_words(tab).split(',').list().size == 8

  parts = ".stage canvas, .actions button, .forecast, .outlook, .words, .offers button"
  boxes = tab.bounding_boxes(css(parts))
  expect boxes.size == 10 and tab.bounding_box(css(".masthead")).y == 0.0
  for i, box in boxes {
    (right, bottom) = (box.x + box.width, box.y + box.height)
    expect box.x >= 0.0 and box.y >= 0.0 and right <= F64(width) and bottom <= F64(height)
    expect boxes[i + 1..].all(other => {
      other.x >= right
        or other.y >= bottom
        or other.x + other.width <= box.x
        or other.y + other.height <= box.y
    })
  }
}

test "her longest route and the way back fit any window, and move no control" {
  set_time_limit(120s)
  for (width, height) in [
    (320, 568), (390, 844), (568, 320), (667, 375), (844, 390), (932, 430), (1280, 800),
  ] {
    tab = open_with_outlook("", nest: "geysers")
    tab.resize(width, height)
    controls = css(".actions button, .offers button:first-child")
    places = tab.bounding_boxes(controls)
    write_save(tab, stray)
    tab.press("m")
    expect her_words(tab).split(',').list().size == 8 and tab.count(css(".offers button")) == 2
    is_cut_off =
      tab.overflows_horizontally(css("html, .counsel, .tidings, .offers button, .wishes li"))
    expect (width, is_cut_off, tab.bounding_boxes(controls)) == (width, false, places)
    tab.close()
  }
}

test "a laptop shows the whole page without scrolling, lost wishes and all" {
  set_time_limit(120s)
  tab = open_with_outlook("E------")
  for (width, height) in [(1280, 720), (1280, 800), (1366, 657), (1920, 950)] {
    tab.resize(width, height)
    expect (height, tab.bounding_box(css(".page")).height <= F64(height)) == (height, true)
  }
}

test "on a phone, the hatching stays in view when the diary takes the focus" {
  set_time_limit(120s)
  tab = open_with_egg("E----------")
  tab.resize(390, 700)
  tab.click("Hatch the egg")
  wait(500ms)
  expect tab.is_focused(css(".diary h2"))
  expect tab.bounding_box(css(".stage canvas")).y >= 0.0
}

// Its dragon has two stars and the longest label, so its page has every button.
const near_miss = "E--ESE--WNES--WNW-EES---"

fn expect_buttons_in_view(tab: BrowserTab, count: Int, width: Int, height: Int) {
  wait(500ms)
  boxes = tab.bounding_boxes(css(".farewell button"))
  expect boxes.size == count and tab.bounding_box(css(".masthead")).y == 0.0
  for box in boxes {
    (right, bottom) = (box.x + box.width, box.y + box.height)
    expect box.x >= 0.0 and box.y >= 0.0 and right <= F64(width) and bottom <= F64(height)
  }
}

test "on a phone either way up, all of a dragon's buttons are in view" {
  set_time_limit(120s)
  (width, height) = each((390, 844), (844, 390))
  tab = open_phone(width, height)
  tab.visit("/?dragon={near_miss}hollow")
  expect_buttons_in_view(tab, 4, width, height)
  tab.tap("Try again from day 10")
  play(tab, "-")

  // Hatch is where Try again was, and a quicker tap would be ignored as a double press.
  wait(1s)
  tab.tap("Hatch the egg")
  expect_buttons_in_view(tab, 5, width, height)
}

test "a dragon's buttons fit a small window, and none moves when Try again comes" {
  set_time_limit(120s)
  for (width, height) in [(320, 568), (390, 844), (568, 320), (844, 390)] {
    tab = open_phone(width, height)
    tab.visit("/?dragon={near_miss}hollow")
    places = tab.bounding_boxes(css(".farewell button"))
    await_answer()
    expect places.size == 3 and tab.is_visible("Try again from day 10")
    expect (width, tab.bounding_boxes(css(".farewell button:not(.again)"))) == (width, places)
    expect (width, tab.overflows_horizontally(css("html, .panel, .farewell button")))
      == (width, false)
    tab.close()
  }
}

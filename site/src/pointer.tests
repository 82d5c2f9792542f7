import test_tabs { BrowserTab, css, wait }
import ./art/shapes { Point }
import ./player {
  Save, await_answer, click_tile, hex_at, on_canvas, open_cave, open_page, open_phone,
  open_with_advice, open_with_egg, open_with_outlook, picture, point_at_tile, saved_moves, text_of,
  tile,
}
import ./rules/nests { Nest }
import ./rules/sample_eggs { mothers_way }

with test_tabs

test "pointing at a tile shows the organ that a click then puts on it" {
  set_time_limit(120s)
  tab = open_cave()
  point_at_tile(tab, 6, 3)
  wait(500ms)
  expect hex_at(tab, tile(6, 3) + at(-38.0, -16.0)) == "b795ff"
  tab.pointer_down()
  tab.pointer_up()
  expect picture(tab).ends_with("column 6, row 3, with its right wing underneath.")
}

test "a click that's too far away moves nothing" {
  set_time_limit(120s)
  tab = open_cave()
  point_at_tile(tab, 7, 2)
  tab.pointer_down()
  expect text_of(tab, ".forecast").starts_with("That's too far")
  expect picture(tab).contains("column 3, row 3")
}

test "a click on rock or lava says why it's refused, and a right click rolls nothing" {
  set_time_limit(120s)
  tab = open_with_egg("E-")
  click_tile(tab, 1, 1)
  expect text_of(tab, ".forecast") == "There's rock in the way."
  click_tile(tab, 7, 4)
  expect text_of(tab, ".forecast") == "Not even a dragon's egg can lie in lava."
  point_at_tile(tab, 5, 3)
  tab.right_click(css(".stage canvas"))
  expect saved_moves(tab) == "E-" and picture(tab).contains("column 4, row 3,")
  click_tile(tab, 5, 3)
  expect saved_moves(tab) == "E-E"
}

test "the egg follows a drag round a circle, and stays when it's let go" {
  set_time_limit(120s)
  tab = open_cave()
  point_at_tile(tab, 3, 3)
  tab.pointer_down()
  for (column, row) in [(3, 2), (4, 2), (4, 3), (3, 3)] { point_at_tile(tab, column, row) }
  tab.pointer_up()
  point_at_tile(tab, 4, 3)
  expect picture(tab).ends_with("column 3, row 3, with its horns underneath.")
}

test "a drag that ends outside the canvas lets go of the egg" {
  set_time_limit(120s)
  tab = open_cave()
  point_at_tile(tab, 3, 3)
  tab.pointer_down()
  tab.point_at(css("h1"), 5.0, 5.0)
  tab.pointer_up()
  point_at_tile(tab, 4, 3)
  expect picture(tab).contains("column 3, row 3")
}

test "a finger drags the egg out and back, and the rolls are returned" {
  set_time_limit(120s)
  tab = open_phone(390, 800)
  tab.tap("Set the egg down")
  (home, away) = (on_canvas(tab, tile(3, 3)), on_canvas(tab, tile(5, 3)))
  tab.finger_down(css(".stage canvas"), home.x, home.y)
  tab.finger_move(css(".stage canvas"), away.x, away.y)
  expect text_of(tab, ".rolls") == "2 rolls left"
  tab.finger_move(css(".stage canvas"), home.x, home.y)
  tab.finger_up()
  expect text_of(tab, ".rolls") == "4 rolls left"
}

type Hand = mouse | finger

// Presses on the first tile, moves through the others, and lets go.
fn drag(tab: BrowserTab, hand: Hand, tiles: [(Int, Int)]) {
  for i, (column, row) in tiles {
    pixel = on_canvas(tab, tile(column, row))
    if hand == :mouse {
      tab.point_at(css(".stage canvas"), pixel.x, pixel.y)
      if i == 0 { tab.pointer_down() }
    } else if i == 0 {
      tab.finger_down(css(".stage canvas"), pixel.x, pixel.y)
    } else {
      tab.finger_move(css(".stage canvas"), pixel.x, pixel.y)
    }
  }

  if hand == :mouse { tab.pointer_up() } else { tab.finger_up() }
}

fn drag_in_narrows(hand: Hand, tiles: [(Int, Int)]) -> BrowserTab {
  tab = open_with_outlook("", nest: "narrows")
  tab.click("Set the egg down")
  drag(tab, hand, [(1, 2), (1, 3), (2, 3), (2, 2), (3, 2)] + tiles)
  tab
}

test "a drag that overshoots the fourth roll and comes back keeps its route" {
  set_time_limit(120s)
  tab = drag_in_narrows(each(Hand.all), [(4, 2), (3, 2)])
  expect saved_moves(tab, nest: "narrows") == "SENE"
  expect picture(tab).ends_with("with its horns underneath.")
  tab.click("Rest for the night")
  await_answer()
  expect text_of(tab, ".outlook") == "3 wishes can still come true."
}

test "past the fourth roll, a drag is refused as an arrow key is, and previews no other route" {
  set_time_limit(120s)
  tab = open_with_outlook("SENE", nest: "narrows")
  point_at_tile(tab, 4, 2)
  wait(500ms)
  badge = tile(4, 2) + at(-38.0, -16.0)
  expect hex_at(tab, badge) == "b795ff"
  point_at_tile(tab, 3, 2)
  tab.pointer_down()
  point_at_tile(tab, 4, 2)
  wait(500ms)
  expect text_of(tab, ".forecast").starts_with("That's too far") and hex_at(tab, badge) != "b795ff"
}

test "a drag that overshoots and goes home along its trail restores the egg" {
  set_time_limit(120s)
  tab = drag_in_narrows(each(Hand.all), [(4, 2), (3, 2), (2, 2), (2, 3), (1, 3), (1, 2)])
  expect saved_moves(tab, nest: "narrows") == "" and text_of(tab, ".rolls") == "4 rolls left"
  expect picture(tab).ends_with("column 1, row 2, with its scales underneath.")
}

fn press_tile(tab: BrowserTab, hand: Hand, column: Int, row: Int) {
  drag(tab, hand, [(column, row)])
}

test "a click or tap on the mother's mark takes her route" {
  set_time_limit(120s)
  tab = open_with_advice("E--")
  press_tile(tab, each(Hand.all), 6, 4)
  expect saved_moves(tab) == "E--ESE" and text_of(tab, ".rolls") == "1 roll left"
  expect picture(tab).starts_with("The cave. The egg is in column 6, row 4, with its right wing")
}

test "a click takes a shortest route if she hasn't been asked, or has marked another tile" {
  set_time_limit(120s)
  tab = open_with_outlook("E--")
  press_tile(tab, :mouse, 6, 4)
  expect saved_moves(tab) == "E--EES"
  tab.click("Ask the mother")
  await_answer()
  press_tile(tab, :mouse, 5, 4)
  expect saved_moves(tab) == "E--EESW"
}

test "a click or tap on her mark takes her route when it's on the egg's own tile" {
  set_time_limit(120s)
  tab = open_with_advice("E--EES")
  expect text_of(tab, ".words") == "Roll north, west, south and east, then rest."
  press_tile(tab, each(Hand.all), 6, 4)
  expect saved_moves(tab) == "E--ESE"
}

test "a drag from the egg follows the pointer, whether it leaves her mark or ends on it" {
  set_time_limit(120s)
  (tab, hand) = (open_with_advice("E--EES"), each(Hand.all))
  drag(tab, hand, [(6, 4), (6, 3)])
  expect saved_moves(tab) == "E--EE"
  drag(tab, hand, [(6, 3), (6, 4)])
  expect saved_moves(tab) == "E--EES"
  drag(tab, hand, [(6, 4), (6, 3), (6, 4)])
  expect saved_moves(tab) == "E--EES"
}

test "a press on the egg isn't a click once a key has rolled it away, or held it up" {
  set_time_limit(120s)
  (key, moves, scene) = each(("up", "E--EE", "The cave."), ("h", "E--EES", "The egg, held"))
  tab = open_with_advice("E--EES")
  point_at_tile(tab, 6, 4)
  tab.pointer_down()
  tab.press(key)
  tab.pointer_up()
  expect saved_moves(tab) == moves and picture(tab).starts_with(scene)
}

test "pointing at her mark previews her route" {
  set_time_limit(120s)
  tab = open_with_advice(each("E--", "E--EES"))
  point_at_tile(tab, 6, 4)
  wait(500ms)
  expect hex_at(tab, tile(6, 4) + at(-38.0, -16.0)) == "b795ff"
}

// The column and row of her mark, as the picture's label gives them.
fn her_mark(tab: BrowserTab) -> (Int, Int) {
  label = picture(tab)
  words = label.cut_text("The mother's route ends in ").1 else panic("she has marked no tile")
  [column, row] = words.replace(",", "").split(' ').list().filter_map(word => word.to_int()) else {
    panic("a tile has a column and a row")
  }

  (column, row)
}

test "clicking her mark on each day hatches her own dragon, in every nest" {
  set_time_limit(240s)
  nest = each(Nest.all)
  tab = open_with_outlook("", nest: nest.name)
  for _ in 1..=10 {
    tab.press("m")
    await_answer()
    (column, row) = her_mark(tab)
    press_tile(tab, :mouse, column, row)
    tab.press("r")
  }

  expect saved_moves(tab, nest: nest.name) == mothers_way(nest)
}

// `spot` is measured from the window's corner, and the target is what's expected to be there.
fn press_at(tab: BrowserTab, hand: Hand, target: Str, spot: Point) {
  box = tab.bounding_box(target)
  if hand == :mouse {
    tab.point_at(target, spot.x - box.x, spot.y - box.y)
    tab.pointer_down()
    tab.pointer_up()
  } else {
    tab.finger_down(target, spot.x - box.x, spot.y - box.y)
    tab.finger_up()
  }
}

fn middle_of(tab: BrowserTab, target: Str) -> Point {
  box = tab.bounding_box(target)
  at(box.x + box.width / 2.0, box.y + box.height / 2.0)
}

// The first press is on the target, and the second on the cave that has taken its place.
fn double_click(tab: BrowserTab, target: Str, gap: Duration) {
  spot = middle_of(tab, target)
  press_at(tab, :mouse, target, spot)
  wait(gap)
  press_at(tab, :mouse, css(".stage canvas"), spot)
}

test "a double click on a question's answer gives the egg that one click gives" {
  set_time_limit(120s)
  (moves, address, opener, answer, after) = each(
    ("E--ES", "/", "Restart", "Cancel", "E--ES"),
    ("E---", "/", "Restart", "Start again", ""),
    ("E---", "/", "Back to day 3", "Go back", "E--"),
    ("N-", "/?dragon=E----------hollow", "Try again from day 3", "Replace it", "E--"),
  )

  tab = open_with_outlook(moves)
  tab.resize(1920, 1080)
  tab.visit(address)
  await_answer()
  tab.click(opener)
  double_click(tab, answer, each(60ms, 140ms, 300ms))
  expect saved_moves(tab) == after
}

test "a double click on a nest leaves its egg as it was" {
  set_time_limit(120s)
  tab = open_with_outlook("E-")
  tab.click("Nest 1: Warm Hollow")
  double_click(tab, "Warm Hollow", each(60ms, 140ms, 300ms))
  expect saved_moves(tab) == "E-"
}

test "a double click on a held egg only sets it down, and a click a second later rolls it" {
  set_time_limit(120s)
  tab = open_with_outlook("E--ES")
  tab.click("Hold to the lava")
  double_click(tab, css(".stage canvas"), 140ms)
  expect picture(tab).starts_with("The cave.") and saved_moves(tab) == "E--ES"
  wait(1s)
  press_tile(tab, :mouse, 5, 3)
  expect saved_moves(tab) == "E--E"
}

test "a double click on the very first screen leaves the egg new" {
  set_time_limit(120s)
  tab = open_page()
  double_click(tab, css(".stage canvas"), 140ms)
  expect picture(tab).starts_with("The cave.") and tab.is_disabled("Undo")
}

fn middle_of_tile(tab: BrowserTab, column: Int, row: Int) -> Point {
  box = tab.bounding_box(css(".stage canvas"))
  at(box.x, box.y) + on_canvas(tab, tile(column, row))
}

test "whatever covers the cave, two presses do what one does, and a later one reaches the cave" {
  set_time_limit(120s)
  (held_egg, outside_dialog) = (css(".stage canvas"), css("dialog"))
  (opener, cover) = each(
    ("Hold to the lava", held_egg),
    ("How to play", outside_dialog),
    ("Roost (0)", outside_dialog),
    ("Nest 1: Warm Hollow", outside_dialog),
    ("Nest 1: Warm Hollow", "Warm Hollow"),
    ("Nest 1: Warm Hollow", "Crooked Ledge"),
    ("Restart", "Cancel"),
    ("Back to day 3", "Go back"),
  )

  (tab, hand) = (open_with_outlook("E---S"), each(Hand.all))
  tab.resize(1920, 1080)
  tab.click(opener)
  wait(600ms)
  is_button = cover != held_egg and cover != outside_dialog
  spot = if is_button { middle_of(tab, cover) } else { middle_of_tile(tab, 2, 2) }
  press_at(tab, hand, cover, spot)
  wait(450ms)
  after_one = (picture(tab), saved_moves(tab))

  // No hand comes down on quite the same spot.
  press_at(tab, hand, css(".stage canvas"), spot - at(24.0, 18.0))
  expect (picture(tab), saved_moves(tab)) == after_one
  wait(100ms)
  press_at(tab, hand, css(".stage canvas"), spot - at(24.0, 18.0))
  expect (picture(tab), saved_moves(tab)) != after_one
}

test "quick presses from tile to tile all roll, however close together they are" {
  set_time_limit(120s)
  (tab, hand) = (open_cave(), each(Hand.all))
  edge = middle_of_tile(tab, 4, 3).toward(middle_of_tile(tab, 5, 3), 0.5)
  for (offset, moves) in [(-4.0, "E"), (4.0, "EE"), (-4.0, "E")] {
    press_at(tab, hand, css(".stage canvas"), edge + at(offset, 0.0))
    expect saved_moves(tab) == moves
    wait(60ms)
  }
}

fn open_on_phone(moves: Str) -> BrowserTab {
  open_phone(390, 844, save: Save(eggs: [("hollow", moves)]))
}

fn put_finger(tab: BrowserTab, finger: Int, column: Int, row: Int) {
  pixel = on_canvas(tab, tile(column, row))
  tab.finger_down(css(".stage canvas"), pixel.x, pixel.y, finger: finger)
}

fn slide_finger(tab: BrowserTab, finger: Int, column: Int, row: Int) {
  pixel = on_canvas(tab, tile(column, row))
  tab.finger_move(css(".stage canvas"), pixel.x, pixel.y, finger: finger)
}

test "a pinch leaves the egg as it was, and a tap then rolls it" {
  set_time_limit(120s)
  tab = open_on_phone("E--ES")
  put_finger(tab, 1, 3, 3)
  put_finger(tab, 2, 5, 3)
  slide_finger(tab, 1, 2, 3)
  slide_finger(tab, 2, 6, 3)
  for finger in [1, 2] { tab.finger_up(finger: finger) }
  expect saved_moves(tab) == "E--ES"
  if each(true, false) { tab.reload() }
  expect picture(tab).contains("column 5, row 4,")
  press_tile(tab, :finger, 5, 3)
  expect saved_moves(tab) == "E--E"
}

test "a second finger later in a drag is ignored" {
  set_time_limit(120s)
  tab = open_on_phone("E--ES")
  put_finger(tab, 1, 5, 4)
  slide_finger(tab, 1, 6, 4)
  put_finger(tab, 2, 4, 3)
  slide_finger(tab, 2, 3, 3)
  tab.finger_up(finger: 2)
  expect saved_moves(tab) == "E--ESE"
  slide_finger(tab, 1, 6, 3)
  tab.finger_up()
  expect saved_moves(tab) == "E--ESEN"
}

test "a finger that comes down on another tile brings the egg there, and drags it on" {
  set_time_limit(120s)
  tab = open_on_phone("E--")
  drag(tab, :finger, [(5, 4), (4, 4)])
  expect saved_moves(tab) == "E--ESW"
}

type Landing = on_her_mark | on_another_tile | off_the_cave

fn land(tab: BrowserTab, finger: Int, landing: Landing) {
  match landing {
    :on_her_mark => put_finger(tab, finger, 6, 4)
    :on_another_tile => put_finger(tab, finger, 3 + finger, 3)
    :off_the_cave => tab.finger_down(css("h1"), 40.0 * F64(finger), 10.0, finger: finger)
  }
}

test "wherever two fingers land together, and whichever lifts first, the egg stays as it was" {
  set_time_limit(240s)
  tab = open_on_phone(each("E--", "E--EES"))
  tab.press("m")
  await_answer()
  before = (picture(tab), saved_moves(tab))
  for first in Landing.all {
    for second in Landing.all {
      for (lifted, left) in [(1, 2), (2, 1)] {
        land(tab, 1, first)
        land(tab, 2, second)
        tab.finger_up(finger: lifted)

        // It's still a pinch while either finger is down.
        land(tab, lifted, :on_another_tile)
        for finger in [left, lifted] { tab.finger_up(finger: finger) }
        expect (first, second, (picture(tab), saved_moves(tab))) == (first, second, before)
      }
    }
  }

  press_tile(tab, :finger, 6, 4)
  expect saved_moves(tab) == "E--ESE"
}

test "a pinch on a held egg, or a touch that's interrupted, rolls nothing" {
  set_time_limit(120s)
  tab = open_on_phone("E--ES")
  tab.press("h")
  put_finger(tab, 1, 3, 3)
  wait(1s)
  put_finger(tab, 2, 5, 3)
  for finger in [1, 2] { tab.finger_up(finger: finger) }
  expect saved_moves(tab) == "E--ES" and picture(tab).starts_with("The cave.")
  wait(1s)
  put_finger(tab, 1, 5, 3)
  tab.cancel_touch()
  expect saved_moves(tab) == "E--ES"
}

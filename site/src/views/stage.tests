// What the canvas shows of the egg and the cave. art/hatching.tests looks at the hatchling.
import test_tabs { BrowserTab, TestColor, css, wait }
import ../art/emblems
import ../art/shapes { Color, Point, at }
import ../player {
  color_at, hex_at, open_cave, open_page, open_with_egg, open_with_outlook, picture, play, text_of,
  tile,
}
import ../rules/pose { Direction }

with test_tabs

test "a new egg is held to the lava, and a click sets it down without rolling it" {
  set_time_limit(120s)
  tab = open_page()
  expect picture(tab).contains("Left wing forming now. Right wing from day 3.")
  tab.click(css(".stage canvas"))
  expect picture(tab).contains("column 3, row 3")
}

test "the lava shows a wing that has grown, and looking costs nothing" {
  set_time_limit(120s)
  tab = open_cave()
  play(tab, "E---N")
  before = text_of(tab, ".rolls, .total")
  tab.click("Hold to the lava")
  expect picture(tab).contains("Left wing done: enormous. Right wing forming now.")
  wait(1500ms)
  expect color_at(tab, at(590.0, 340.0)).g + 40 < color_at(tab, at(370.0, 340.0)).g

  // No night passes while the egg is held up.
  expect tab.is_disabled("Rest for the night")
  play(tab, "-")
  tab.click("Set the egg down")
  expect text_of(tab, ".rolls, .total") == before
}

test "lava glows where the map has it" {
  set_time_limit(120s)
  tab = open_cave()
  wait(500ms)
  expect color_at(tab, tile(7, 5)).r > 150 and color_at(tab, tile(1, 3)).r < 100
}

test "the lava stands still for someone who asks for less motion" {
  set_time_limit(120s)
  tab = open_cave()
  tab.set_reduced_motion(true)
  wait(500ms)
  before = hex_at(tab, tile(7, 5))
  wait(1s)
  expect hex_at(tab, tile(7, 5)) == before
}

test "the shell, the badges and the compass show which way the egg lies" {
  set_time_limit(120s)
  tab = open_cave()
  play(tab, "EE")
  wait(1500ms)

  // The green scales are on top now. The blue left wing faces west, and the violet right one east.
  top = color_at(tab, tile(5, 3) + at(0.0, -14.0))
  expect top.g > top.r + 50 and top.g > top.b + 20
  expect hex_at(tab, tile(4, 3) + at(-38.0, -19.0)) == "62c0f7"
  expect hex_at(tab, tile(6, 3) + at(-38.0, -19.0)) == "b795ff"
  expect tab.attribute("Roll west", "data-tip") == "Puts the left wing underneath"
  expect tab.attribute(css(".underneath"), "aria-label") == "Fire gland underneath"
}

// The organ whose color is on top of an egg on this tile.
fn organ_on_top(tab: BrowserTab, column: Int, row: Int) -> Organ? {
  // The organ's dark sign may cover either of these spots.
  seen = [at(-18.0, -34.0), at(0.0, -20.0)].map(spot => color_at(tab, tile(column, row) + spot))
  Organ.all.first_where(organ => seen.any(color => is_near(color, emblems.color_of(organ))))
}

// The shell's shine pales a color a little. Any two organs' colors differ by over twice this much.
fn is_near(seen: TestColor, paint: Color) -> Bool {
  gaps = [F64(seen.r) - paint.red, F64(seen.g) - paint.green, F64(seen.b) - paint.blue]
  gaps.all(gap => gap.abs() < 32.0)
}

test "the egg shows the right side on top at each tile of a winding route" {
  set_time_limit(120s)
  tab = open_cave()
  wait(500ms)
  play(tab, "NESE")

  // The picture is this far behind, so it catches up by a whole roll in each frame.
  for (column, row, organ) in [(3, 2, Organ.tail), (4, 2, :right_wing), (4, 3, :fire)] {
    wait(250ms)
    expect organ_on_top(tab, column, row) == organ
  }

  wait(1s)
  expect organ_on_top(tab, 5, 3) == :horns
}

test "Undo in the middle of a roll shows the egg back where it was" {
  set_time_limit(120s)
  tab = open_cave()
  wait(500ms)
  play(tab, "NES")
  tab.press("z")
  wait(250ms)
  expect organ_on_top(tab, 4, 2) == :right_wing
}

test "a night shows the organ that it fed, until dawn" {
  set_time_limit(120s)
  tab = open_cave()
  play(tab, "E-")
  wait(750ms)
  expect hex_at(tab, tile(4, 3) + at(-11.0, -80.0)) == "62c0f7"
  wait(2s)
  expect color_at(tab, tile(4, 3) + at(-11.0, -104.0)).b < 150
}

test "a geyser is drawn awake on just the days when it will blow" {
  set_time_limit(120s)
  tab = open_with_egg("E", nest: "geysers")
  (odd, even) = (tile(1, 4) + at(20.0, 8.0), tile(2, 2) + at(20.0, 8.0))
  wait(500ms)
  expect color_at(tab, odd).r > 200 and color_at(tab, even).r < 100
  play(tab, "-")
  wait(2s)
  expect color_at(tab, odd).r < 100 and color_at(tab, even).r > 200
}

// Even at midnight, a geyser's fire is far redder than its sleeping pool.
fn is_blowing(tab: BrowserTab, column: Int, row: Int) -> Bool {
  color_at(tab, tile(column, row) + at(20.0, 8.0)).r > 128
}

test "a night shows the geysers that blew in it, and they change over at dawn" {
  set_time_limit(120s)
  tab = open_with_egg("SENE", nest: "geysers")
  tab.click("Rest for the night")
  wait(750ms)
  expect is_blowing(tab, 3, 1) and not is_blowing(tab, 2, 2)
  wait(1s)
  expect not is_blowing(tab, 3, 1) and is_blowing(tab, 2, 2)
  expect text_of(tab, ".forecast").starts_with("This geyser sleeps tonight.")
}

// Geyser Field's geysers for odd and even nights, but for the odd one that the egg is to lie on.
const odd_geysers = [(3, 1), (1, 4), (6, 5)]
const even_geysers = [(6, 1), (2, 2), (5, 4), (3, 5)]

// A glow from below reddens the blue wing that's marked low on this egg's shell.
fn is_glowing(tab: BrowserTab) -> Bool {
  color = color_at(tab, tile(6, 3) + at(14.0, 18.0))
  color.r + 20 > color.b
}

fn expect_picture_of(night: Int, tab: BrowserTab) {
  for (column, row) in odd_geysers[..] + even_geysers {
    blows = odd_geysers.has((column, row)) == (night % 2 == 1)
    expect (night, column, row, is_blowing(tab, column, row)) == (night, column, row, blows)
  }

  expect (night, is_glowing(tab)) == (night, night % 2 == 1)
}

// Nothing grows on these nights, so no other glow hides the egg's.
test "each frame has the geysers and the glow of the latest night until dawn, and then the next's" {
  set_time_limit(120s)
  tab = open_with_egg("SENE----", nest: "geysers")
  wait(500ms)
  for night in [5, 6] {
    expect_picture_of(night, tab)
    play(tab, "-")
    for _ in 0..5 {
      wait(250ms)
      expect_picture_of(night, tab)
    }

    wait(500ms)
  }

  expect_picture_of(7, tab)
}

test "in the dark, Undo changes the geysers at once, and so does another night, but not a roll" {
  set_time_limit(120s)
  tab = open_with_egg("SENE----", nest: "geysers")
  wait(500ms)
  for (keys, night) in [("r", 5), ("r", 6), ("z z", 5), ("r r z", 6), ("r up down", 6)] {
    for key in keys.split(' ') { tab.press(key) }
    wait(750ms)
    expect_picture_of(night, tab)
  }
}

test "an egg that's rolled in the dark glows just if its new geyser is blowing" {
  set_time_limit(120s)
  (moves, glows) = each(("SENE----", false), ("SENE-----", true))
  tab = open_with_egg(moves, nest: "geysers")
  wait(500ms)
  play(tab, "-WS")
  wait(750ms)
  expect (color_at(tab, tile(5, 4) + at(0.0, 18.0)).r > 64) == glows
}

const mothers_ink = "8ff7ec"

// Each of her arrows that shows, as the tile that it leaves and the way that it points.
fn arrows(tab: BrowserTab, tiles: [(Int, Int)]) -> List<Text> {
  var found = List<Text>()
  for (column, row) in tiles {
    for way in Direction.all {
      ahead = at(F64(way.columns), F64(way.rows))
      middle = tile(column, row).toward(tile(column + way.columns, row + way.rows), 0.5)
      shaft = middle - ahead * 18.0 + at(-ahead.y, ahead.x) * 11.0
      if hex_at(tab, shaft) == mothers_ink { found.push("{column},{row} {way.name}") }
    }
  }

  found
}

test "the cave shows her route, and marks its end with the organ that would be underneath" {
  set_time_limit(120s)
  tab = open_with_outlook("NW", nest: "geysers")
  tiles = [(3, 2), (4, 2), (4, 3), (4, 4), (5, 4), (5, 5), (5, 3)]
  (rim, badge) = (tile(6, 5) + at(40.0, -60.5), tile(6, 5) + at(40.0, -19.0))
  tab.press("m")
  wait(500ms)
  expect arrows(tab, tiles)
    == ["3,2 east", "4,2 south", "4,3 south", "4,4 east", "5,4 south", "5,5 east"]
  expect (hex_at(tab, rim), hex_at(tab, badge)) == (mothers_ink, "f4cd55")
  expect picture(tab).ends_with("route ends in column 6, row 5, with its horns underneath.")

  play(tab, "ESS")
  wait(1500ms)
  expect arrows(tab, tiles) == ["4,4 east", "5,4 south", "5,5 east"]

  play(tab, "-")
  wait(2s)
  expect arrows(tab, tiles) == [] and hex_at(tab, rim) != mothers_ink
  expect not picture(tab).contains("route")
}

fn has_tag(tab: BrowserTab, column: Int, row: Int) -> Bool {
  color = color_at(tab, tile(column, row) + at(58.0, 33.0))
  color.r > 150 and color.g > 130
}

// Where the ink is, in a number that's written at this size.
fn ink_around(tab: BrowserTab, middle: Point, size: F64) -> List<Bool> {
  List.filled_by(63, i => {
    offset = at(F64(i % 7 - 3), F64(i / 7 - 4)) * (size / 11.0)
    color_at(tab, middle + offset).r < 180
  })
}

test "the number of the vent under the egg stays in sight, even under her mark" {
  set_time_limit(120s)
  tab = open_cave()

  // Text is snapped to whole pixels, so small ones are needed to compare it.
  tab.resize(1280, 800, pixel_ratio: 2.0)
  tab.press("m")
  wait(500ms)
  expect not has_tag(tab, 3, 3)

  // The tag is read by finding the bare vent whose number is most like it.
  figures = [(tile(4, 5), 23.0), (tile(6, 2), 26.0), (tile(2, 2), 29.0)].map(
    ((middle, size)) => ink_around(tab, middle, size)
  )
  for (moves, row, number) in [("E", 3, 3), ("NN", 1, 2), ("SSSS", 5, 1)] {
    play(tab, moves)
    wait(2s)
    ink = ink_around(tab, tile(4, row) + at(44.0, 33.0), 29.0)
    misses = figures.map(figure => List.filled_by(63, i => figure[i] != ink[i]).count(miss => miss))
    expect has_tag(tab, 4, row) and misses[number - 1] == misses.min()
    expect misses.count(count => count == misses.min()) == 1
  }
}

test "a geyser under the egg has its number just while it's drawn blowing" {
  set_time_limit(120s)
  tab = open_with_outlook("SENE----", nest: "geysers")
  wait(500ms)
  expect has_tag(tab, 6, 3)
  for blows_next in [false, true] {
    play(tab, "-")
    wait(250ms)
    expect has_tag(tab, 6, 3) != blows_next
    wait(2s)
    expect has_tag(tab, 6, 3) == blows_next
  }
}

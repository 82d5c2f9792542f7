// What the page tests share: a player who can open the page, move the egg and look at the canvas.
import test_tabs { BrowserTab, TestColor, css, open_blank_tab, wait }
import ./art/shapes { Point, at }

pub fn open_page(address: Str = "/") -> BrowserTab {
  tab = open_blank_tab()
  tab.set_frame_rate(4)
  tab.visit(address)
  tab
}

pub fn open_cave() -> BrowserTab {
  tab = open_page()
  tab.click("Set the egg down")
  tab
}

// Opens the page with an egg in the first nest that has already had these moves.
pub fn open_with_egg(moves: Str) -> BrowserTab {
  open_with_progress(`{"eggs": {"hollow": "` + moves + `"}}`)
}

// Opens the page in this nest, and waits for the mother to look ahead.
pub fn open_nest(name: Str, moves: Str) -> BrowserTab {
  tab = open_with_progress(`{"nest": "` + name + `", "eggs": {"` + name + `": "` + moves + `"}}`)
  await_answer()
  tab
}

// In a test, a worker's job takes 10 ms.
pub fn await_answer() { wait(50ms) }

pub fn open_with_progress(saved_json: Str) -> BrowserTab {
  tab = open_blank_tab()
  tab.set_frame_rate(4)
  tab.store(:local, "dragon-egg", saved_json)
  tab.visit("/")
  tab
}

pub fn open_phone(width: Int, height: Int) -> BrowserTab {
  tab = open_blank_tab()
  tab.set_frame_rate(4)
  tab.add_touch_screen()
  tab.resize(width, height)
  tab.visit("/")
  tab
}

table key_for(move: Char) -> Str {
  'N'  => "up"
  'E'  => "right"
  'S'  => "down"
  'W'  => "left"
  else => "r"
}

pub fn play(tab: BrowserTab, moves: Str) {
  for move in moves.chars { tab.press(key_for(move)) }
}

// Columns and rows count from 1 here, as they do in the canvas's label.
pub fn tile(column: Int, row: Int) -> Point {
  at(124.0 * F64(column) - 16.0, 112.0 * F64(row) + 66.0)
}

pub fn on_canvas(tab: BrowserTab, point: Point) -> Point {
  point * (tab.bounding_box(css(".stage canvas")).width / 960.0)
}

pub fn color_at(tab: BrowserTab, point: Point) -> TestColor {
  pixel = on_canvas(tab, point)
  tab.color_at(css(".stage canvas"), pixel.x, pixel.y)
}

pub fn hex_at(tab: BrowserTab, point: Point) -> Text {
  color = color_at(tab, point)
  color.r.hex(2) + color.g.hex(2) + color.b.hex(2)
}

pub fn picture(tab: BrowserTab) -> Text {
  tab.attribute(css(".stage canvas"), "aria-label") else panic("the canvas has no label")
}

pub fn text_of(tab: BrowserTab, selector: Str) -> Text { tab.texts(css(selector)).join(" | ") }

// What the page tests share: a player who can open the page, move the egg and look at the canvas.
import json { Json }
import test_tabs { BrowserTab, TestColor, css, open_blank_tab, wait }
import ./art/shapes { Point, at }
import ./rules/nests { Nest }
import ./rules/sample_eggs { mothers_way }

pub const save_key = "dragon-egg"

// What the browser keeps. This isn't saved.stet's own type, so that a change there can't go unseen.
pub data Save { nest: Text, eggs: Map<Text, Text>, roost: List<Text> }

Save is Json

// Each egg is a nest's name and a handling, and each dragon is its code, from the oldest.
pub fn Save.new(nest: Str = "hollow", eggs: [(Text, Text)] = [], roost: [Text] = []) -> Save {
  Save { nest, eggs: Map.of(eggs, egg => egg), roost }
}

// An open page takes this for another tab's save, unless it isn't to hear of it.
pub fn write_save(tab: BrowserTab, save: Save, is_heard: Bool = true) {
  tab.store(:local, save_key, json.encode(save), is_heard: is_heard)
}

pub fn read_save(tab: BrowserTab) -> Save? {
  text = try tab.stored(:local, save_key)
  save = json.try_decode<Save>(text) else panic("the save can't be read: {text}")
  expect json.encode(save) == text
  save
}

pub fn saved_moves(tab: BrowserTab, nest: Str = "hollow") -> Text? {
  (try read_save(tab)).eggs.get(nest)
}

pub fn open_page(address: Str = "/") -> BrowserTab {
  tab = open_blank_tab()
  tab.set_frame_rate(4)
  tab.visit(address)
  tab
}

pub fn open_cave() -> BrowserTab {
  tab = open_page()
  tab.click("Set the egg down")
  tab
}

pub fn open_with_save(save: Save) -> BrowserTab {
  tab = open_blank_tab()
  tab.set_frame_rate(4)
  write_save(tab, save)
  tab.visit("/")
  tab
}

// Opens the page in a nest whose egg has had these moves. The mother is still looking ahead.
pub fn open_with_egg(moves: Str, nest: Str = "hollow") -> BrowserTab {
  open_with_save(Save(nest: nest, eggs: [(nest, moves)]))
}

// The same, once she has given the outlook.
pub fn open_with_outlook(moves: Str, nest: Str = "hollow") -> BrowserTab {
  tab = open_with_egg(moves, nest: nest)
  await_answer()
  tab
}

// The same, once she has also been asked, and has given today's route.
pub fn open_with_advice(moves: Str, nest: Str = "hollow") -> BrowserTab {
  tab = open_with_outlook(moves, nest: nest)
  tab.click("Ask the mother")
  await_answer()
  tab
}

// The player has the egg E- in Warm Hollow, and a dragon with stars from each of these nests.
pub fn open_with_stars(starred: [Nest]) -> BrowserTab {
  codes = starred.map(nest => "{mothers_way(nest)}{nest.name}")
  open_with_save(Save(eggs: [("hollow", "E-")], roost: codes))
}

pub fn open_phone(width: Int, height: Int, save: Save? = none) -> BrowserTab {
  tab = open_blank_tab()
  tab.set_frame_rate(4)
  tab.add_touch_screen()
  tab.resize(width, height)
  if save is some(kept) { write_save(tab, kept) }
  tab.visit("/")
  tab
}

// In a test, a worker's job takes 10 ms.
pub fn await_answer() { wait(50ms) }

table key_for(move: Char) -> Str {
  'N'  => "up"
  'E'  => "right"
  'S'  => "down"
  'W'  => "left"
  else => "r"
}

pub fn play(tab: BrowserTab, moves: Str) {
  for move in moves.chars { tab.press(key_for(move)) }
}

// Columns and rows count from 1 here, as they do in the canvas's label.
pub fn tile(column: Int, row: Int) -> Point {
  at(124.0 * F64(column) - 16.0, 112.0 * F64(row) + 66.0)
}

pub fn on_canvas(tab: BrowserTab, point: Point) -> Point {
  point * (tab.bounding_box(css(".stage canvas")).width / 960.0)
}

pub fn point_at_tile(tab: BrowserTab, column: Int, row: Int) {
  pixel = on_canvas(tab, tile(column, row))
  tab.point_at(css(".stage canvas"), pixel.x, pixel.y)
}

pub fn click_tile(tab: BrowserTab, column: Int, row: Int) {
  point_at_tile(tab, column, row)
  tab.pointer_down()
  tab.pointer_up()
}

pub fn color_at(tab: BrowserTab, point: Point) -> TestColor {
  pixel = on_canvas(tab, point)
  tab.color_at(css(".stage canvas"), pixel.x, pixel.y)
}

pub fn hex_at(tab: BrowserTab, point: Point) -> Text {
  color = color_at(tab, point)
  color.r.hex(2) + color.g.hex(2) + color.b.hex(2)
}

pub fn picture(tab: BrowserTab) -> Text {
  tab.attribute(css(".stage canvas"), "aria-label") else panic("the canvas has no label")
}

pub fn text_of(tab: BrowserTab, selector: Str) -> Text { tab.texts(css(selector)).join(" | ") }

// What the mother says, once she has had time to think.
pub fn her_words(tab: BrowserTab) -> Text {
  await_answer()
  text_of(tab, ".words")
}

// Asks the mother, and makes each roll that she names.
pub fn obey_mother(tab: BrowserTab) {
  tab.press("m")
  for word in her_words(tab).replace(",", "").words() {
    if word is "north" | "east" | "south" | "west" { tab.click("Roll {word}") }
  }
}

pub fn day_and_rolls(tab: BrowserTab) -> Text { text_of(tab, ".panel > header > *") }

// Each wish that's out of reach, and the night that lost it.
pub fn dimmed(tab: BrowserTab) -> Text { text_of(tab, ".wishes .lost :is(b, em)") }

pub fn nest_named(tab: BrowserTab) -> Text { text_of(tab, ".tools button:first-child") }

// The floor that the egg rolls on, and the heat that it gives.
import ./pose { Direction, Pose, Side }

pub const columns = 7
pub const rows = 5

pub type Heat = Int where 0 <= it <= 3

// A geyser blows on every other night.
pub type Tile = floor | rock | lava | vent(Heat) | geyser(on_odd_nights: Bool)

pub fn Tile.is_open(self) -> Bool { self is not :rock | :lava }

// The heat that this tile gives to whatever lies on it.
pub fn Tile.heat(self, night: Int) -> Heat {
  claim if self is :vent(number) { result == number }
  claim if self == :floor { result == 0 }
  claim if self == :geyser(true) and night >= 1 { result == 3 * (night % 2) }
  claim if self == :geyser(false) and night >= 1 { result == 3 - 3 * (night % 2) }

  match self {
    :vent(heat) => heat
    :geyser(on_odd_nights) => if on_odd_nights == (night % 2 == 1) { 3 } else { 0 }
    :floor | :rock | :lava => 0
  }
}

pub fn Tile.sleeps_on(self, night: Int) -> Bool { self is :geyser(_) and @heat(night) == 0 }

pub data Place { column: Int, row: Int }

pub fn Place.next(self, direction: Direction) -> Place {
  Place { column: @column + direction.columns, row: @row + direction.rows }
}

// Every place in a cave, from the back row to the front.
pub const places =
  List.filled_by(columns * rows, i => Place { column: i % columns, row: i / columns })

pub type Cave { tiles: List<Tile>, pub readonly start: Place }
  claim tile_in(@tiles, @start).is_open()

// All that's outside the map is rock.
fn tile_in(tiles: [Tile], place: Place) -> Tile {
  if not (0 <= place.column < columns and 0 <= place.row < rows) { return :rock }
  tiles.get(place.row * columns + place.column) else :rock
}

pub fn Cave.at(self, place: Place) -> Tile { tile_in(@tiles, place) }

table tile_of(symbol: u8) -> Tile? {
  '.' or 'E' => :floor
  '#'        => :rock
  '~'        => :lava
  '1'        => :vent(1)
  '2'        => :vent(2)
  '3'        => :vent(3)
  'o'        => :geyser(true)
  'e'        => :geyser(false)
  else       => none
}

// Reads one of the game's own maps, in which E is where the egg starts.
pub fn Cave.new(map: Str) -> Cave {
  symbols = map.bytes.filter(symbol => not symbol.is_space())
  if symbols.size != columns * rows { panic("the map is the wrong size") }
  tiles = symbols.map(symbol => tile_of(symbol) else panic("the map has an unknown tile"))
  start = places[symbols.find('E') else panic("the map has no egg")]
  if not tile_in(tiles, start).is_open() { panic("the egg starts on a closed tile") }
  Cave { tiles, start }
}

// The egg as it lay through one night, and the heat that was round it.
pub data Night { place: Place, pose: Pose, from_below: Heat, lava: List<Direction> }

pub fn Cave.night(self, number: Int, place: Place, pose: Pose) -> Night {
  claim result.place == place and result.pose == pose
  claim result.from_below == @at(place).heat(number)
  claim every way: Direction { result.lava.has(way) == (@at(place.next(way)) == :lava) }

  lava = Direction.all.filter(direction => @at(place.next(direction)) == :lava)
  Night { place, pose, from_below: @at(place).heat(number), lava }
}

// A vent warms the side that's underneath, and lava gives one heat to a side that faces it.
pub fn Night.heat_on(self, side: Side) -> Heat {
  claim if side == @pose.down() { result == @from_below }
  claim if side == @pose.up { result == 0 }
  claim every direction: Direction {
    if side == @pose.facing(direction) {
      result == if @lava.has(direction) { 1 } else { 0 }
    }
  }

  if side == @pose.down() { return @from_below }
  if @lava.any(direction => @pose.facing(direction) == side) { 1 } else { 0 }
}

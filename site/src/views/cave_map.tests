import test_tabs { css }
import ../player { Save, open_page, open_with_save, picture, text_of }
import ../rules/cave { Place }
import ../rules/nests { Nest }

with test_tabs

test "a screen reader is told where everything in the Caldera is" {
  set_time_limit(120s)
  tab = open_with_save(Save(nest: "caldera"))
  expect tab.texts(css(".cave-map li")) == [
    "The cave has 7 columns and 5 rows. North is toward row 1, and west is toward column 1.",
    "Vent of 3: column 3, row 1; column 5, row 2; column 3, row 3; column 5, row 4.",
    "Geyser that blows on odd nights: column 2, row 4.",
    "Geyser that blows on even nights: column 7, row 3.",
    "Lava: column 4, row 1; column 3, row 2; column 4, row 2; column 4, row 3; column 5, row 3;"
      + " column 4, row 5.",
    "Rock: column 1, row 1; column 7, row 1; column 1, row 5; column 7, row 5.",
    "Every other tile is cold stone.",
  ]
}

table tile_called(name: Str) -> Tile? {
  "Vent of 1"                        => :vent(1)
  "Vent of 2"                        => :vent(2)
  "Vent of 3"                        => :vent(3)
  "Geyser that blows on odd nights"  => :geyser(true)
  "Geyser that blows on even nights" => :geyser(false)
  "Lava"                             => :lava
  "Rock"                             => :rock
  else                               => none
}

// The map that a listener would draw from these lines.
fn tiles_heard(lines: [Text]) -> List<Tile> {
  var tiles = List.filled(places.size, Tile.floor)
  for line in lines {
    (name, some(spots)) = line.cut(':') else continue
    for spot in spots.split(';') {
      numbers =
        spot.replace(",", "").replace(".", "").words().list().filter_map(word => word.to_int())
      [column, row] = numbers else { panic("a place has two numbers") }
      i = places.find(Place { column: column - 1, row: row - 1 }) else panic("it's off the map")
      expect tiles[i] == :floor
      tiles[i] = tile_called(name) else panic("no tile is called {name}")
    }
  }

  tiles
}

test "each nest's whole cave can be drawn from what a screen reader is told" {
  set_time_limit(120s)
  tab = open_page()
  for nest in Nest.all {
    tab.click(css(".tools button:first-child"))
    tab.click(nest.title)
    map = nest.new_egg().cave
    expect tiles_heard(tab.texts(css(".cave-map li"))) == places.map(place => map.at(place))
  }
}

test "the map is there to be read at any time, and no move has it read out again" {
  set_time_limit(120s)
  tab = open_with_save(Save(nest: "geysers"))
  map = text_of(tab, ".cave-map")
  expect map.contains("Geyser that blows on odd nights")
  for key in ["right", "r", "h", "h", "z", "up"] {
    tab.press(key)
    expect text_of(tab, ".cave-map") == map
    expect not (picture(tab) + text_of(tab, "[role=status]")).contains("Rock")
  }

  // It isn't hidden, announced, or read as part of something that changes.
  spoken_or_hidden = ":is([aria-live], [role=status], [role=alert], [aria-hidden], [role=img])"
  expect tab.count(css("{spoken_or_hidden} .cave-map, .cave-map{spoken_or_hidden}")) == 0
  expect tab.attribute(css(".stage canvas"), "aria-describedby") is none
}

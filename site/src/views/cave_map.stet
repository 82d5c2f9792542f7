// The cave in words, for a screen reader. It's kept apart from the canvas's label and the forecast,
// which change at every move.
import ../rules/cave { Cave, Tile, columns, places, rows }

// Where a kind of tile comes in the description, and what it's called. Heat comes first.
fn heading_for(tile: Tile) -> (Int, Text)? {
  match tile {
    :vent(heat) => (1, "Vent of {heat}")
    :geyser(true) => (2, "Geyser that blows on odd nights")
    :geyser(false) => (3, "Geyser that blows on even nights")
    :lava => (4, "Lava")
    :rock => (5, "Rock")
    :floor => none
  }
}

fn landmarks(map: Cave) -> List<Text> {
  var spots = Map<(Int, Text), List<Text>>()
  for place in places {
    heading = heading_for(map.at(place)) else continue
    spots.get_or_insert(heading, []).push("column {place.column + 1}, row {place.row + 1}")
  }

  spots.keys().sorted().map(heading => "{heading.1}: {spots[heading].join("; ")}.")
}

pub view CaveMap(map: Cave) {
  <section class="cave-map sr-only">
    <h2>"Map of the cave"</h2>
    <ul>
      <li>
        "The cave has {columns} columns and {rows} rows. "
        "North is toward row 1, and west is toward column 1."
      </li>
      for line in landmarks(map) { <li>{line}</li> }
      <li>"Every other tile is cold stone."</li>
    </ul>
  </section>
}

// Eggs, roosts and links hold only a nest's name and some moves. This file records what those meant
// when people saved them, so nothing in it may be changed. A new nest is added once it's released.
import ./cave { Place, Tile }
import ./diary
import ./hatchling { Hatchling }
import ./nests { Nest }
import ./organs { Organ }

// The days are those of the horns, left wing, right wing, fire gland, scales and tail.
data Record { name: Text, map: Text, days: Text }

const records: List<Record> = [
  Record {
    name: "hollow",
    map: "#..2..# .3...2. ..E3... .2...3~ #..1.~~",
    days: "7-9 1-3 3-5 8-10 4-8 5-7",
  },
  Record {
    name: "ledge",
    map: "##.1..# E..#.3. .2.#... ...2.1. ~~...##",
    days: "6-8 2-5 3-5 1-3 5-7 8-10",
  },
  Record {
    name: "pools",
    map: "~..~.3~ .2...~. ~.~E... .3..~2. ~.~...~",
    days: "2-4 4-7 5-8 8-10 1-10 1-3",
  },
  Record {
    name: "narrows",
    map: "#.~~~.# E..2..1 ..~~~.. 2...#.3 #.1...#",
    days: "5-7 1-5 2-5 2-6 7-10 6-8",
  },
  Record {
    name: "geysers",
    map: "#.o..e# .e..#.. ..#E.o. o...e.~ #.e..o~",
    days: "1-3 3-6 4-7 8-10 1-4 6-9",
  },
  Record {
    name: "caldera",
    map: "#.3~..# E.~~3.. ..3~~.e .o..3.. #..~..#",
    days: "7-10 1-5 2-6 6-10 3-7 4-8",
  },
]

fn symbol_for(tile: Tile) -> Text {
  match tile {
    :floor => "."
    :rock => "#"
    :lava => "~"
    :vent(heat) => "{heat}"
    :geyser(on_odd_nights) => if on_odd_nights { "o" } else { "e" }
  }
}

// This looks at the egg that the nest gives, so it also catches a change in how a map is read.
fn record_of(nest: Nest) -> Record {
  egg = nest.new_egg()
  rows = List.filled_by(cave.rows, row => {
    symbols = List.filled_by(cave.columns, column => {
      place = Place { column, row }
      symbol = symbol_for(egg.cave.at(place))
      if place == egg.place { symbol.replace(".", "E") } else { symbol }
    })

    symbols.join("")
  })

  days = Organ.all.map(organ => "{egg.calendar.of(organ).first}-{egg.calendar.of(organ).last}")
  Record { name: nest.name, map: rows.join(" "), days: days.join(" ") }
}

test "each final nest keeps its name, tiles, start and growth days" {
  record = each(records)
  expect Nest.from_name(record.name).map(nest => record_of(nest)) == record
}

// The dragon's name and gait, and the heat in each organ, in the same order as the days above.
fn dragon_from(code: Str) -> Text {
  dragon = Hatchling.from_code(code) else return "no dragon"
  expect dragon.code() == code
  heats = Organ.all.map(organ => "{dragon.egg.heat(organ)}")
  "{diary.name(dragon.egg)} {dragon.body().gait().verb}: {heats.join(" ")}"
}

// Between them, these have every syllable and epithet that a name can have.
test dragon_from {
  "E-SE-E--------hollow"                       => "Pumkin the Well-Horned glides: 9 3 3 0 5 0"
  "ESEN--W--------hollow"                      => "Tufra the Long walks: 0 0 0 0 0 9"
  "N-WSEE---------hollow"                      => "Magwick the Scorching walks: 0 0 0 9 0 0"
  "-E--NN--SEE---ES-WS-hollow"                 => "Cinra the Swift flies: 0 6 4 4 0 4"
  "E---NN-------hollow"                        => "Tufwick the Wide glides: 0 9 4 0 0 0"
  "EENE----------ledge"                        => "Obder the Sure-Footed walks: 0 0 3 0 0 0"
  "-SES-W-N-ES-EE-----ledge"                   => "Fennis the Sure-Footed walks: 6 0 1 0 1 0"
  "SE---------ESW-ledge"                       => "Scorder the Lopsided walks: 0 8 0 0 0 1"
  "-SE----SEE-EENN-WSEN---ledge"               => "Igra the Lopsided walks: 0 8 0 0 5 9"
  "E-NN--E-------pools"                        => "Bramwick the Lopsided walks: 1 4 0 9 2 1"
  "-NE-WS-S-WWS----N--pools"                   => "Ashlet the Swift flies: 0 4 4 0 0 1"
  "NE-NE---W-E----W-pools"                     => "Fenlet the Golden walks: 0 3 0 0 7 7"
  "ENN-------E-WS-NE-pools"                    => "Ashlet the Scorching walks: 0 0 0 7 7 0"
  "EN---S-EE------narrows"                     => "Sollet the Sure-Footed walks: 3 0 2 2 0 3"
  "SESW--N-NEE--E-----narrows"                 => "Igder the Golden glides: 0 2 2 0 8 0"
  "-SENE-E----EES-EN-WSSE--narrows"            => "Cinwick the Scorching flies: 0 4 4 8 7 1"
  "SSE-E---N-W-SE-N-N-S-geysers"               => "Obble the Drifting glides: 0 3 2 2 3 3"
  "S-ESE---------geysers"                      => "Obra the Sure-Footed walks: 3 0 0 0 3 0"
  "SENE-SWSE-WNEN---WS-E-WWWS-EEE-WWW-geysers" => "Ashble the Well-Horned glides: 7 3 1 7 0 0"
  "---SEE-------caldera"                       => "Pumder the Well-Horned walks: 12 0 3 0 4 0"
  "SS-E--N-E---WSEN---caldera"                 => "Cinble the Golden glides: 1 3 2 3 9 3"
  "S-E-ESE-E--WWN-----caldera"                 => "Obra the Well-Horned walks: 12 0 1 0 8 0"
  "ESE-SEE--ESWN-WWN---SWNE--SEE-caldera"      => "Oblet the Well-Horned flies: 7 7 7 7 0 6"
}

// An egg's whole history as a short text, such as "E--NN-". Each letter is a roll, and each dash is
// a night. Only this is saved or shared, so every dragon that's shown has come through the rules.
import ./egg { Egg }
import ./nests { Nest }
import ./pose { Direction }

table letter(direction: Direction) -> u8 {
  :north => 'N'
  :east  => 'E'
  :south => 'S'
  :west  => 'W'
}

spec fn written(egg: Egg) -> [u8] {
  egg.earlier_trails.flat_map(trail => trail.map(letter) + ['-']) + egg.trail.map(letter)
}

fn spelled(trail: [Direction]) -> Text {
  claim result.bytes == trail.map(letter)

  var text = ""
  for direction in trail { text.push(letter(direction)) }
  text
}

pub fn write(egg: Egg) -> Text {
  claim result.bytes == written(egg)

  var text = ""
  for trail in egg.earlier_trails { text += "{spelled(trail)}-" }
  text + spelled(egg.trail)
}

// The moves that had been made by each morning so far, from day 1 to today.
pub fn mornings(handling: Str) -> List<Text> {
  claim result.size == nights_in(handling.bytes) + 1
  claim every nights, moves in result { is_morning(handling.bytes, nights, moves.bytes) }

  var found: List<Text> = [""]
  for i, symbol in handling.bytes {
    invariant found.size == nights_in(handling.bytes[..i]) + 1
    invariant every nights, moves in found { is_morning(handling.bytes, nights, moves.bytes) }

    if symbol == '-' { found.push(handling.first_bytes(i + 1)) }
  }

  found
}

spec fn nights_in(handling: [u8]) -> Int { handling.count(symbol => symbol == '-') }

// The moves are those that the handling begins with, up to the end of this many nights.
spec fn is_morning(handling: [u8], nights: Int, moves: [u8]) -> Bool {
  moves.is_prefix_of(handling) and nights_in(moves) == nights and (moves.last() else '-') == '-'
}

expect mornings("") == [""]
expect mornings("E--NN-S") == ["", "E-", "E--", "E--NN-"]

// What a text means: the egg after each of its moves in turn.
spec fn played_from(start: Egg, handling: [u8]) -> Egg? {
  symbol = handling.last() else return start
  egg = try played_from(start, handling[..handling.size - 1])
  match symbol {
    '-' => egg.rested()
    'N' => egg.rolled(:north)
    'E' => egg.rolled(:east)
    'S' => egg.rolled(:south)
    'W' => egg.rolled(:west)
    else => none
  }
}

proof fn refusal_is_final(start: Egg, handling: [u8]) {
  claim every i in 0..=handling.size {
    if played_from(start, handling[..i]) is none { played_from(start, handling) is none }
  }

  if handling.size > 0 { refusal_is_final(start, handling[..handling.size - 1]) }
}

// Returns none if the text has a move that the rules refuse.
pub fn replay(nest: Nest, handling: Str) -> Egg? {
  claim result == played_from(nest.new_egg(), handling.bytes)

  var egg = nest.new_egg()
  proof refusal_is_final(egg, handling.bytes)
  for i, symbol in handling.bytes {
    invariant played_from(nest.new_egg(), handling.bytes[..i]) == egg

    if symbol == '-' {
      egg.rest() catch _ { return none }
    } else {
      direction = try Direction.all.first_where(way => letter(way) == symbol)
      egg.roll(direction) catch _ { return none }
    }
  }

  egg
}

// Replays the first part of an egg's own handling.
fn replay_own(nest: Nest, moves: Str) -> Egg {
  replay(nest, moves) else panic("these moves were allowed before")
}

// An egg from this nest as it was on the morning of a day, before any of that day's rolls.
pub fn on_morning(nest: Nest, egg: Egg, day: Int) -> Egg {
  require 1 <= day <= egg.day()

  // Every egg that a player can reach survives saving, as is proved below.
  claim if survives_saving(nest.new_egg(), egg) {
    result.nights == egg.nights[..day - 1]
      and result.earlier_trails == egg.earlier_trails[..day - 1]
      and result.trail.is_empty()
  }

  moves = mornings(write(egg))[day - 1]
  then = replay_own(nest, moves)
  proof if survives_saving(nest.new_egg(), egg) {
    going_back_keeps_the_past(nest.new_egg(), written(egg), egg, day - 1, moves.bytes)
  }

  then
}

spec fn survives_saving(start: Egg, egg: Egg) -> Bool { played_from(start, written(egg)) == egg }

// A new egg reads back as it was written, and no move changes that. So it's true of every egg that
// a player can reach.
pub proof fn new_egg_survives_saving(nest: Nest, egg: Egg) {
  require egg == nest.new_egg()

  claim survives_saving(egg, egg)
}

pub proof fn night_survives_saving(start: Egg, egg: Egg, next: Egg) {
  require survives_saving(start, egg) and egg.rested() == next

  claim written(next) == written(egg) + ['-']
  claim survives_saving(start, next)
}

pub proof fn roll_survives_saving(start: Egg, egg: Egg, direction: Direction, next: Egg) {
  require survives_saving(start, egg) and egg.rolled(direction) == next

  claim survives_saving(start, next)

  if egg.is_way_back(direction) {
    prove written(egg) == written(next) + [letter(direction.opposite())]
  } else {
    prove written(next) == written(egg) + [letter(direction)]
  }
}

pub fn without_last_move(handling: Str) -> Text { handling.first_bytes(max(handling.size - 1, 0)) }

// The egg that Undo gives.
pub fn before_last_move(nest: Nest, egg: Egg) -> Egg {
  replay_own(nest, without_last_move(write(egg)))
}

pub type MoveKind = roll | night

pub fn last_move(handling: Str) -> MoveKind? {
  symbol = try handling.bytes.last()
  if symbol == '-' { :night } else { :roll }
}

// Undo's button names the last move, and Undo replays all but that one.
pub proof fn undo_takes_back_the_move_named(start: Egg, handling: Str, egg: Egg) {
  require played_from(start, handling.bytes) == egg

  spec undone = played_from(start, without_last_move(handling).bytes)
  claim match last_move(handling) {
    some(:night) => undone is some(before) and before.rested() == egg
    some(:roll) => undone is some(before) and any way: Direction { before.rolled(way) == egg }
    none => egg == start
  }
}

// Going back to a morning keeps every earlier night and trail, and leaves no roll of that day.
pub proof fn going_back_keeps_the_past(
  start: Egg,
  handling: [u8],
  egg: Egg,
  nights: Int,
  moves: [u8],
) {
  require start.nights.is_empty() and start.trail.is_empty()
  require played_from(start, handling) == egg and is_morning(handling, nights, moves)

  claim played_from(start, moves) is some(then)
    and then.nights == egg.nights[..nights]
    and then.earlier_trails == egg.earlier_trails[..nights]
    and then.trail.is_empty()

  past_is_kept(start, handling, egg, moves.size)
  prove moves == handling[..moves.size]
  if played_from(start, moves) is some(then) { each_dash_is_a_night(start, moves, then) }
}

proof fn past_is_kept(start: Egg, handling: [u8], egg: Egg, kept: Int) {
  require played_from(start, handling) == egg and 0 <= kept <= handling.size

  claim played_from(start, handling[..kept]) is some(then)
    and then.nights.is_prefix_of(egg.nights)
    and then.earlier_trails.is_prefix_of(egg.earlier_trails)

  if kept < handling.size and played_from(start, handling[..handling.size - 1]) is some(before) {
    past_is_kept(start, handling[..handling.size - 1], before, kept)
  }
}

proof fn each_dash_is_a_night(start: Egg, handling: [u8], egg: Egg) {
  require played_from(start, handling) == egg

  claim egg.nights.size == start.nights.size + nights_in(handling)

  if handling.size > 0 and played_from(start, handling[..handling.size - 1]) is some(before) {
    each_dash_is_a_night(start, handling[..handling.size - 1], before)
  }
}

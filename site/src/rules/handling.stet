// An egg's whole history as a short text, such as "E--NN-". Each letter is a roll, and each dash is
// a night. Only this is saved or shared, so every dragon that's shown has come through the rules.
import ./egg { Egg }
import ./nests { Nest }
import ./pose { Direction }

table letter(direction: Direction) -> Char {
  :north => 'N'
  :east  => 'E'
  :south => 'S'
  :west  => 'W'
}

pub fn write(egg: Egg) -> Text {
  trails = egg.earlier_trails + [egg.trail]
  trails.map(trail => trail.map(direction => "{letter(direction)}").join("")).join("-")
}

// Returns none if the text has a move that the rules refuse.
pub fn replay(nest: Nest, handling: Str) -> Egg? {
  var egg = nest.new_egg()
  for symbol in handling.chars {
    if symbol == '-' {
      egg.rest() catch _ { return none }
    } else {
      direction = try Direction.all.first_where(way => letter(way) == symbol)
      egg.roll(direction) catch _ { return none }
    }
  }

  egg
}

pub fn without_last_move(handling: Str) -> Text { handling.first_bytes(max(handling.size - 1, 0)) }

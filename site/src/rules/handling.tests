// None stands for a night. A move that's refused is skipped, as it is on the page.
fn played(nest: Nest, moves: [Direction?]) -> Egg {
  var egg = nest.new_egg()
  for move in moves {
    if move is some(direction) {
      egg.roll(direction) catch _ { continue }
    } else {
      egg.rest() catch _ { continue }
    }
  }

  egg
}

test "replaying what was written gives the same egg" (nest: Nest, moves: List<Direction?>) {
  egg = played(nest, moves)
  expect replay(nest, write(egg)) == egg
}

test "a roll that was rolled back isn't written" {
  expect write(played(:hollow, [:east, none, none, :north, :east, :west])) == "E--N"
}

test "text that breaks the rules gives no egg" {
  expect replay(:hollow, each("X", "é", "NNN", "NESWN", "-----------", "----------E")) is none
}

expect without_last_move("E-N") == "E-" and without_last_move("") == ""

import ./hatchling { Hatchling }

// None stands for a night. A move that's refused is skipped, as it is on the page.
fn played(nest: Nest, moves: [Direction?]) -> Egg {
  var egg = nest.new_egg()
  for move in moves {
    if move is some(direction) {
      egg.roll(direction) catch _ { continue }
    } else {
      egg.rest() catch _ { continue }
    }
  }

  egg
}

test "replaying what was written gives the same egg" (nest: Nest, moves: List<Direction?>) {
  egg = played(nest, moves)
  expect replay(nest, write(egg)) == egg
}

test "a link hatches the same dragon" (nest: Nest, moves: List<Direction?>) {
  var egg = played(nest, moves)
  while not egg.is_ready() { egg.rest() }
  dragon = Hatchling.from(nest, egg) else panic("the egg is ready")
  expect Hatchling.from_code(dragon.code()) == dragon
}

test "Undo goes back through every night, and every roll that still stands" (
  nest: Nest,
  moves: List<Direction?>,
) {
  var egg = nest.new_egg(), earlier = List<Egg>()
  for move in moves {
    next =
      (if move is some(direction) { egg.rolled(direction) } else { egg.rested() }) else continue
    if move is some(direction) and egg.is_way_back(direction) {
      _ = earlier.pop()
    } else {
      earlier.push(egg)
    }

    egg = next
  }

  while earlier.pop() is some(before) {
    expect before_last_move(nest, egg) == before
    egg = before
  }
}

test "an egg can be had again as it was on each morning" (nest: Nest, moves: List<Direction?>) {
  var egg = nest.new_egg(), woken: List<Egg> = [nest.new_egg()]
  for move in moves {
    egg = (if move is some(direction) { egg.rolled(direction) } else { egg.rested() }) else continue
    if move is none { woken.push(egg) }
  }

  for i, then in woken { expect on_morning(nest, egg, i + 1) == then }
}

test "a roll that was rolled back isn't written" {
  expect write(played(:hollow, [:east, none, none, :north, :east, :west])) == "E--N"
}

test "text that breaks the rules gives no egg" {
  expect replay(:hollow, each("X", "é", "NNN", "NESWN", "-----------", "----------E")) is none
}

expect without_last_move("E-N") == "E-" and without_last_move("") == ""

import ./handling
import ./nests { Nest }
import ./sample_eggs { egg_after, wandered }

// The handling after a drag straight to a tile, whose column and row count from 1.
fn after_jump(nest: Nest, moves: Str, column: Int, row: Int) -> Text? {
  var egg = egg_after(nest, moves)
  for way in try drag_route(egg, Place { column: column - 1, row: row - 1 }) { egg.roll(way) }
  handling.write(egg)
}

test "the egg catches up by going back to a tile on its trail, though it could go round" {
  expect after_jump(:hollow, "SE", 3, 3) == ""
  expect after_jump(:narrows, "SENE", 1, 3) == "S"
}

test "it catches up with any other tile by going onward, or else waits" {
  expect after_jump(:hollow, "S", 2, 2) == "SWNN"
  expect after_jump(:narrows, "SE", 3, 2) == "SENE"
  expect after_jump(:narrows, "SENE", 2, 4) is none
}

test "next to the egg, the start of the trail is one roll on, and not three back" {
  expect after_jump(:hollow, "NES", 3, 3) == "NESW"
}

// The fewest rolls that reach a tile without ever going back.
fn fewest_onward(egg: Egg, goal: Place) -> Int? {
  if egg.place == goal { return 0 }
  ways = Direction.all.filter(way => not egg.is_way_back(way))
  ways.filter_map(way => 1 + try fewest_onward(try egg.rolled(way), goal)).min()
}

test "wherever the pointer jumps, the egg catches up as README.md says" (
  nest: Nest,
  seed: u32,
  tries: [Direction; 6],
) {
  var egg = wandered(nest.new_egg(), seed % 4, seed)
  var on_the_way: List<Egg> = [egg]
  for way in tries {
    egg = egg.rolled(way) else continue
    on_the_way.truncate(egg.trail.size)
    on_the_way.push(egg)
  }

  for pointer in cave.places {
    if Direction.all.any(way => egg.place.next(way) == pointer) { continue }
    rolls = drag_route(egg, pointer)
    if on_the_way.last_where(earlier => earlier.place == pointer) is some(earlier) {
      expect rolls == egg.trail[earlier.trail.size..].reversed().map(way => way.opposite())
    } else {
      expect rolls?.size == fewest_onward(egg, pointer)
    }
  }
}

import ./cave { places }
import ./egg { new_egg, new_egg_after }
import ./nests { Nest }

test "a route goes round obstacles, and no further than a day's rolls" {
  expect route_to(new_egg(), Place { column: 2, row: 2 }) == some([:east, :south, :south, :east])
  expect route_to(new_egg(), Place { column: 5, row: 0 }) is none
  expect route_to(new_egg(), Place { column: 2, row: 1 }) is none
}

test "a route goes back first if the day's rolls are spent" {
  spent = new_egg_after([:east, :east, :east, :east])
  expect route_to(spent, Place { column: 3, row: 1 }) == some([:west, :south])
}

// The egg at the end of each trail that carries on from its own.
fn all_onward(egg: Egg) -> List<Egg> {
  onward = Direction.all.filter(way => not egg.is_way_back(way)).filter_map(way => egg.rolled(way))
  [egg] + onward.flat_map(next => all_onward(next))
}

// The egg goes back along one trail to where they part, and out along the other.
fn rolls_between(one: [Direction], other: [Direction]) -> Int {
  if one.is_empty() or one.first() != other.first() { return one.size + other.size }
  rolls_between(one[1..], other[1..])
}

test "every tile within reach has a route, which gets there in the fewest rolls" (
  nest: Nest,
  tries: List<Direction>,
) {
  var egg = nest.new_egg()
  reachable = all_onward(egg)
  for direction in tries {
    egg.roll(direction) catch _ { continue }
  }

  for goal in places {
    arrivals = reachable.filter(other => other.place == goal)
    found = route_to(egg, goal)
    expect found.map(route => route.size)
      == arrivals.map(other => rolls_between(egg.trail, other.trail)).min()

    route = found else continue
    var moved = copy egg
    for direction in route { moved.roll(direction) }
    expect moved.place == goal
  }
}

import ./cave { places }
import ./nests { Nest }
import ./organs { Days }

fn new_egg() -> Egg {
  (early, late) = (Days { first: 1, last: 2 }, Days { first: 9, last: 10 })
  Egg(Cave("E3..... ..~.... #...... ....... ......."), Calendar {
    left_wing: early,
    right_wing: early,
    horns: late,
    fire: late,
    scales: late,
    tail: late,
  })
}

fn rolled_along(path: [Direction]) -> Egg {
  var egg = new_egg()
  for direction in path { egg.roll(direction) }
  egg
}

test "the egg won't roll into rock or lava, or a fifth time in a day" {
  expect rolled_along([:north]) fails Refusal.rock
  expect rolled_along([:south, :south]) fails Refusal.rock
  expect rolled_along([:south, :east, :east]) fails Refusal.lava
  expect rolled_along([:east, :east, :east, :east, :east]) fails Refusal.out_of_rolls
}

test "rolling back gives back the rolls and the pose" {
  expect rolled_along([:east, :south, :south, :east, :west, :north, :north, :west]) == new_egg()
}

test "an egg that's left on a vent grows one organ, and only on that organ's days" {
  var egg = rolled_along([:east])
  for _ in 0..days_to_hatch { egg.rest() }
  expect Organ.all.map(organ => egg.heat(organ)) == [0, 6, 0, 0, 0, 0]
  expect egg.rest() fails Refusal.ready_to_hatch
  expect egg.roll(:west) fails Refusal.ready_to_hatch
}

test "a new day has four rolls, and going back along yesterday's trail spends them" {
  var egg = rolled_along([:east, :south])
  egg.rest()
  expect egg.rolls_left() == 4
  egg.roll(:north)
  egg.roll(:west)
  expect egg.rolls_left() == 2 and egg.pose == Pose()
}

test "a winding path that took three days is retraced in two" {
  var egg = new_egg()
  days: List<List<Direction>> = [
    [:east, :south, :south], [:east, :south], [:east, :north],
    [:south, :west, :north, :west], [:north, :north, :west],
  ]

  for day, trail in days {
    expect (egg.pose == Pose()) == (day == 0)
    for direction in trail { egg.roll(direction) }
    egg.rest()
  }

  expect egg.pose == Pose() and egg.place == new_egg().place
}

test "a route goes round obstacles, and no further than a day's rolls" {
  expect new_egg().route_to(Place { column: 2, row: 2 }) == some([:east, :south, :south, :east])
  expect new_egg().route_to(Place { column: 5, row: 0 }) is none
  expect new_egg().route_to(Place { column: 2, row: 1 }) is none
}

test "a route goes back first if the day's rolls are spent" {
  spent = rolled_along([:east, :east, :east, :east])
  expect spent.route_to(Place { column: 3, row: 1 }) == some([:west, :south])
}

// The egg at the end of each trail that carries on from its own.
fn all_onward(egg: Egg) -> List<Egg> {
  onward = Direction.all.filter(way => not egg.is_way_back(way)).filter_map(way => egg.rolled(way))
  [egg] + onward.flat_map(next => all_onward(next))
}

// The egg goes back along one trail to where they part, and out along the other.
fn rolls_between(one: [Direction], other: [Direction]) -> Int {
  if one.is_empty() or one.first() != other.first() { return one.size + other.size }
  rolls_between(one[1..], other[1..])
}

test "every tile within reach has a route, which gets there in the fewest rolls" (
  nest: Nest,
  tries: List<Direction>,
) {
  var egg = nest.new_egg()
  reachable = all_onward(egg)
  for direction in tries {
    egg.roll(direction) catch _ { continue }
  }

  for goal in places {
    arrivals = reachable.filter(other => other.place == goal)
    found = egg.route_to(goal)
    expect found.map(route => route.size)
      == arrivals.map(other => rolls_between(egg.trail, other.trail)).min()

    route = found else continue
    var moved = copy egg
    for direction in route { moved.roll(direction) }
    expect moved.place == goal
  }
}

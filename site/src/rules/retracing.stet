// Proofs that rolling back restores the egg that the page rolls, with its cave, its limit on rolls
// and its nights. pose.stet proves it of a bare pose. Nothing here runs.
import ./cave { Cave, Place }
import ./egg { Egg }
import ./moves { Move, handled, one_more_roll, rolled_along }
import ./pose { Direction, after, rolling_back_restores, way_back }

spec fn path_of(moves: [Move]) -> [Direction] {
  first = moves.first() else return []
  if first is :roll(direction) { [direction] + path_of(moves[1..]) } else { path_of(moves[1..]) }
}

// Whether a path goes from one place to another, with no rock or lava on the way.
spec fn leads(cave: Cave, from: Place, path: [Direction], to: Place) -> Bool {
  if cave.at(from) is :rock | :lava { return false }
  first = path.first() else return from == to
  leads(cave, from.next(first), path[1..], to)
}

proof fn egg_follows_path(egg: Egg, moves: [Move], there: Egg) {
  require handled(egg, moves) == there

  claim there.pose == after(egg.pose, path_of(moves))
  claim there.cave == egg.cave and leads(egg.cave, egg.place, path_of(moves), there.place)

  if moves.size > 0 {
    next = match moves[0] {
      :roll(direction) => egg.rolled(direction)
      :rest => egg.rested()
    }

    if next is some(moved) { egg_follows_path(moved, moves[1..], there) }
  }
}

proof fn one_more_step(cave: Cave, from: Place, path: [Direction], to: Place, last: Direction) {
  require leads(cave, from, path, to) and cave.at(to).is_open() and cave.at(to.next(last)).is_open()

  claim leads(cave, from, path + [last], to.next(last))

  if path.size > 0 { one_more_step(cave, from.next(path[0]), path[1..], to, last) }
}

proof fn way_back_leads_home(cave: Cave, from: Place, path: [Direction], to: Place) {
  require leads(cave, from, path, to)

  claim leads(cave, to, way_back(path), from)

  if path.size > 0 {
    way_back_leads_home(cave, from.next(path[0]), path[1..], to)
    one_more_step(cave, to, way_back(path[1..]), from.next(path[0]), path[0].opposite())
  }
}

proof fn path_has_one_end(cave: Cave, from: Place, path: [Direction], one: Place, other: Place) {
  require leads(cave, from, path, one) and leads(cave, from, path, other)

  claim one == other

  if path.size > 0 {
    path_has_one_end(cave, from.next(path[0]), path[1..], one, other)
  }
}

// An egg that goes out and comes back by the same path lies just as it did, wherever the nights
// fall on either leg.
pub proof fn retracing_restores(egg: Egg, out: [Move], there: Egg, back: [Move], home: Egg) {
  require handled(egg, out) == there and handled(there, back) == home
  require path_of(back) == way_back(path_of(out))

  claim home.pose == egg.pose and home.place == egg.place

  egg_follows_path(egg, out, there)
  egg_follows_path(there, back, home)
  rolling_back_restores(egg.pose, path_of(out))
  way_back_stays_open(egg, out, there)
  path_has_one_end(egg.cave, there.place, path_of(back), home.place, egg.place)
}

// No rock or lava is ever on the way back, so only the day's rolls or the hatching can stop the
// egg.
pub proof fn way_back_stays_open(egg: Egg, out: [Move], there: Egg) {
  require handled(egg, out) == there

  claim leads(there.cave, there.place, way_back(path_of(out)), egg.place)

  egg_follows_path(egg, out, there)
  way_back_leads_home(egg.cave, egg.place, path_of(out), there.place)
}

// Within a day, the way back is never refused, and it restores the whole egg, with its rolls. So
// the egg is never stranded, even by the last roll of the day.
pub proof fn trying_a_route_costs_nothing(egg: Egg, path: [Direction], there: Egg) {
  require rolled_along(egg, path) == there

  claim rolled_along(there, way_back(path)) == egg

  if path.size > 0 and egg.rolled(path[0]) is some(next) {
    trying_a_route_costs_nothing(next, path[1..], there)
    one_more_roll(there, way_back(path[1..]), next, path[0].opposite())
  }
}

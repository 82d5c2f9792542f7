// Which rolls the player means by pointing at a tile.
import ./cave { Place }
import ./egg { Egg }
import ./pose { Direction, way_back }
import ./retracing { rolled_along, trying_a_route_costs_nothing }

// The rolls that follow a drag to a tile, or none if the egg stays where it is.
pub fn drag_route(egg: Egg, pointer: Place) -> List<Direction>? {
  // A tile next to the egg means that one roll, which is allowed or refused as an arrow key's is.
  claim every way: Direction {
    if pointer == egg.place.next(way) {
      if egg.refusal(way) is none { result == [way] } else { result is none }
    }
  }

  // The egg goes nowhere but to the pointer, and keeps every roll unless that's on today's trail.
  claim if result is some(rolls) {
    rolled_along(egg, rolls) is some(end)
      and end.place == pointer
      and (is_on_trail(pointer, egg.place, egg.trail) or egg.trail.is_prefix_of(end.trail))
  }

  egg.route_to(pointer)
}

// Whether a trail that ends at `end` passes over a place.
spec fn is_on_trail(place: Place, end: Place, trail: [Direction]) -> Bool {
  if place == end { return true }
  last = trail.last() else return false
  is_on_trail(place, end.next(last.opposite()), trail[..trail.size - 1])
}

// The egg once the pointer has been dragged along a path, tile by tile.
spec fn dragged(egg: Egg, pointer: Place, path: [Direction]) -> Egg? {
  first = path.first() else return egg
  moved = if drag_route(egg, pointer.next(first)) is some(rolls) {
    try rolled_along(egg, rolls)
  } else {
    egg
  }

  dragged(moved, pointer.next(first), path[1..])
}

proof fn egg_follows_drag(egg: Egg, path: [Direction], there: Egg) {
  require rolled_along(egg, path) == there

  claim dragged(egg, egg.place, path) == there

  if path.size > 0 and egg.rolled(path[0]) is some(next) {
    egg_follows_drag(next, path[1..], there)
  }
}

// However the egg was rolled today, dragging it back that way restores it, with its rolls.
pub proof fn dragging_back_restores(egg: Egg, path: [Direction], there: Egg) {
  require rolled_along(egg, path) == there

  claim dragged(there, there.place, way_back(path)) == egg

  trying_a_route_costs_nothing(egg, path, there)
  egg_follows_drag(there, way_back(path), egg)
}

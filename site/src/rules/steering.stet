// Which rolls the player means by pointing at a tile.
import ./cave { Place }
import ./egg { Egg }
import ./moves { rolled_along }
import ./pose { Direction }
import ./retracing { trying_a_route_costs_nothing }
import ./routing { Route, route_to, routes_from }

// The rolls that a click on a tile makes. `advice` is the mother's route, while it shows.
pub fn click_route(egg: Egg, advice: Route?, tile: Place) -> List<Direction>? {
  claim if advice is some(hers) and hers.end.place == tile { result == hers.rolls }
  claim if advice?.end.place != tile { result == route_to(egg, tile) }

  if advice is some(hers) and hers.end.place == tile { hers.rolls } else { route_to(egg, tile) }
}

// The rolls that follow a drag to a tile, or none if the egg stays where it is.
pub fn drag_route(egg: Egg, pointer: Place) -> List<Direction>? {
  // A tile next to the egg means that one roll, which is allowed or refused as an arrow key's is.
  claim every way: Direction {
    if pointer == egg.place.next(way) {
      if egg.refusal(way) is none { result == [way] } else { result is none }
    }
  }

  // The egg goes nowhere but to the pointer, and keeps every roll unless that's on today's trail.
  claim if result is some(rolls) {
    rolled_along(egg, rolls) is some(end)
      and end.place == pointer
      and (is_on_trail(pointer, egg.place, egg.trail) or egg.trail.is_prefix_of(end.trail))
  }

  if Direction.all.first_where(way => egg.place.next(way) == pointer) is some(way) {
    return if egg.refusal(way) is none { [way] } else { none }
  }

  // The egg catches up by going only back along today's trail, or else only onward from it.
  if route_back_to(egg, pointer) is some(rolls) { return rolls }
  onward = routes_from(egg).filter(route => route.end.trail.starts_with(egg.trail))
  onward.first_where(route => route.end.place == pointer)?.rolls
}

fn route_back_to(egg: Egg, goal: Place) -> List<Direction>? {
  claim if result is some(rolls) {
    rolled_along(egg, rolls)?.place == goal and is_on_trail(goal, egg.place, egg.trail)
  }

  if egg.place == goal { return [] }
  back = (try egg.trail.last()).opposite()
  [back] + try route_back_to(try egg.rolled(back), goal)
}

// Whether a trail that ends at `end` passes over a place.
spec fn is_on_trail(place: Place, end: Place, trail: [Direction]) -> Bool {
  if place == end { return true }
  last = trail.last() else return false
  is_on_trail(place, end.next(last.opposite()), trail[..trail.size - 1])
}

// Dragging back to the tile that a roll came from gives the egg as it was before that roll. So tile
// by tile, a drag along today's trail restores the morning's egg, with all its rolls.
pub proof fn dragging_back_restores(egg: Egg, way: Direction, there: Egg) {
  require egg.rolled(way) == there

  claim drag_route(there, egg.place) is some(rolls) and rolled_along(there, rolls) == egg

  trying_a_route_costs_nothing(egg, [way], there)
}

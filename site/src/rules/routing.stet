// The search for everywhere that the egg can be rolled today, and how to get it there.
import ./cave { Place }
import ./egg { Egg }
import ./moves { one_more_roll, rolled_along }
import ./pose { Direction }
import ./retracing { trying_a_route_costs_nothing }

// Some rolls, and the egg as they leave it.
pub data Route { rolls: List<Direction>, end: Egg }

// The shortest route to each way that the egg can lie today. It may begin by going back. Shorter
// ones come first, and then they go by the first roll that differs: north, east, south, west.
pub fn routes_from(egg: Egg) -> List<Route> {
  claim every route in result { rolled_along(egg, route.rolls) == route.end }

  // None is left out, since no roll leads off the list.
  claim ends_at(result, egg)
  claim every route in result { leads_only_to(result, route.end) }

  var found: List<Route> = [Route { rolls: [], end: egg }], next = 0
  while found.get(next) is some(route) {
    invariant every other in found { rolled_along(egg, other.rolls) == other.end }
    invariant every other in found {
      if other.rolls.last() is some(last) and other.end.rolled(last.opposite()) is some(before) {
        ends_at(found, before)
      }
    }

    invariant every i in 0..next { leads_only_to(found, found[i].end) }

    prove every way: Direction {
      if route.end.rolled(way) is some(end) {
        rolled_along(egg, route.rolls + [way]) == end and end.rolled(way.opposite()) == route.end
      }
    } by {
      one_more_roll(egg, route.rolls, route.end, way)
      if route.end.rolled(way) is some(end) { trying_a_route_costs_nothing(route.end, [way], end) }
    }

    found.extend(route.onward())
    next += 1
  }

  found
}

pub spec fn ends_at(routes: [Route], egg: Egg) -> Bool {
  any route in routes { route.end == egg }
}

pub spec fn leads_only_to(routes: [Route], egg: Egg) -> Bool {
  every way: Direction {
    if egg.rolled(way) is some(next) { ends_at(routes, next) }
  }
}

// The routes that are one roll longer, and don't double back.
fn Route.onward(self) -> List<Route> {
  claim every route in result {
    route.rolls.last() is some(way)
      and route.rolls == @rolls + [way]
      and @end.rolled(way) == route.end
  }

  claim every way: Direction {
    if @rolls.last() != way.opposite() and @end.rolled(way) is some(next) { ends_at(result, next) }
  }

  var longer = List<Route>()
  for way in Direction.all {
    if @rolls.last() == way.opposite() { continue }
    longer.push(Route { rolls: @rolls + [way], end: @end.rolled(way) else continue })
  }

  longer
}

// Returns the fewest rolls that bring the egg to a place today.
pub fn route_to(egg: Egg, goal: Place) -> List<Direction>? {
  routes_from(egg).first_where(route => route.end.place == goal)?.rolls
}

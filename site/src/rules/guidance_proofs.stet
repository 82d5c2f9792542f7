// What the mother promises, and proofs that she overlooks no route. Nothing here runs.
part of guidance

import ./body { Body }
import ./moves { Move, rolled_along }
import ./pose { Direction }
import ./reach { Play, can_hatch, hatched, is_best, move_adds_no_future, roll_changes_no_future }
import ./retracing { trying_a_route_costs_nothing }
import ./routing { ends_at, leads_only_to }
import ./steering { click_route }

// This list has no limit on its length.
spec data Rolls { ways: List<Direction> }

spec fn can_roll_to(egg: Egg, there: Egg) -> Bool {
  any rolls: Rolls { rolled_along(egg, rolls.ways) == there }
}

// The egg can be rolled there today, and a night's rest there leaves the best as it is.
spec fn keeps_best(nest: Nest, egg: Egg, there: Egg) -> Bool {
  can_roll_to(egg, there)
    and there.rested() is some(next)
    and any best: Int { is_best(nest, egg, best) and is_best(nest, next, best) }
}

spec fn is_haven(nest: Nest, egg: Egg, there: Egg) -> Bool {
  keeps_best(nest, egg, there) and every other: Egg {
    if keeps_best(nest, egg, other) { warmth_tonight(other) <= warmth_tonight(there) }
  }
}

spec fn is_every_route(egg: Egg, routes: [Route]) -> Bool {
  ends_at(routes, egg) and every route in routes {
    rolled_along(egg, route.rolls) == route.end and leads_only_to(routes, route.end)
  }
}

proof fn one_path(egg: Egg, rolls: Rolls, there: Egg) {
  require rolled_along(egg, rolls.ways) == there

  claim can_roll_to(egg, there)
}

proof fn rolls_stay_on_list(routes: [Route], egg: Egg, ways: [Direction], there: Egg) {
  require every route in routes { leads_only_to(routes, route.end) }
  require ends_at(routes, egg) and rolled_along(egg, ways) == there

  claim ends_at(routes, there)

  if ways.size > 0 and egg.rolled(ways[0]) is some(next) {
    rolls_stay_on_list(routes, next, ways[1..], there)
  }
}

proof fn routes_reach_all(egg: Egg, routes: [Route]) {
  require is_every_route(egg, routes)

  claim every there: Egg { can_roll_to(egg, there) == ends_at(routes, there) }

  prove every there: Egg {
    every rolls: Rolls {
      if rolled_along(egg, rolls.ways) == there { ends_at(routes, there) }
    }
  } by {
    rolls_stay_on_list(routes, egg, rolls.ways, there)
  }
}

proof fn rolls_change_no_future(egg: Egg, ways: [Direction], there: Egg) {
  require rolled_along(egg, ways) == there

  claim there.nights == egg.nights
  claim every body: Body { can_hatch(there, body) == can_hatch(egg, body) }

  if ways.size > 0 and egg.rolled(ways[0]) is some(next) {
    roll_changes_no_future(egg, ways[0], next)
    rolls_change_no_future(next, ways[1..], there)
  }
}

proof fn first_night_is_on_list(routes: [Route], egg: Egg, moves: [Move], body: Body) {
  require every route in routes { leads_only_to(routes, route.end) }
  require ends_at(routes, egg) and not egg.is_ready() and hatched(egg, moves) == body

  claim any route in routes { route.end.rested() is some(next) and can_hatch(next, body) }

  if moves[0] is :roll(way) {
    if egg.rolled(way) is some(next) { first_night_is_on_list(routes, next, moves[1..], body) }
  } else if egg.rested() is some(next) {
    reach.one_way(next, Play { moves: moves[1..] }, body)
  }
}

proof fn best_night_keeps_best(nest: Nest, egg: Egg, routes: [Route], bests: [Int], best: Int) {
  require not egg.is_ready() and is_every_route(egg, routes) and bests.size == routes.size
  require every i, route in routes {
    route.end.rested() is some(next) and is_best(nest, next, bests[i]) and bests[i] <= best
  }

  require bests.has(best)

  claim every there: Egg {
    keeps_best(nest, egg, there)
      == any i in 0..routes.size { routes[i].end == there and bests[i] == best }
  }

  prove every route in routes {
    if route.end.rested() is some(next) {
      every body: Body {
        if can_hatch(next, body) { can_hatch(egg, body) }
      }
    }
  } by {
    rolls_change_no_future(egg, route.rolls, route.end)
    if route.end.rested() is some(next) { move_adds_no_future(route.end, :rest, next) }
  }

  prove every body: Body {
    every play: Play {
      if hatched(egg, play.moves) == body { nest.wishes_granted(body) <= best }
    }
  } by {
    first_night_is_on_list(routes, egg, play.moves, body)
  }

  prove is_best(nest, egg, best)

  routes_reach_all(egg, routes)
}

// Clicking the tile that she marks, and then resting, never lowers the outlook.
pub proof fn clicking_her_mark_keeps_best(nest: Nest, egg: Egg, found: [Egg], advice: Route) {
  require every there in found { is_haven(nest, egg, there) }
  require route_to_nearest(egg, found) == advice

  claim click_route(egg, advice, advice.end.place) is some(rolls)
    and rolled_along(egg, rolls) is some(there)
    and keeps_best(nest, egg, there)
}

// So the havens that are found in the morning are right all day.
pub proof fn roll_changes_no_haven(nest: Nest, egg: Egg, way: Direction, next: Egg) {
  require egg.rolled(way) == next

  claim every there: Egg { is_haven(nest, next, there) == is_haven(nest, egg, there) }

  roll_adds_no_place(egg, way, next)
  roll_adds_no_place(next, way.opposite(), egg)
  roll_changes_no_future(egg, way, next)
  prove every best: Int { is_best(nest, next, best) == is_best(nest, egg, best) }
}

proof fn roll_adds_no_place(egg: Egg, way: Direction, next: Egg) {
  require egg.rolled(way) == next

  claim every there: Egg {
    if can_roll_to(next, there) { can_roll_to(egg, there) }
  }

  prove every there: Egg {
    every rolls: Rolls {
      if rolled_along(next, rolls.ways) == there { can_roll_to(egg, there) }
    }
  } by {
    one_path(egg, Rolls { ways: [way] + rolls.ways }, there)
  }
}

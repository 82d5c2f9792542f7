// The route that the mother gives when she's asked. Choosing where to rest is slow, and holds all
// day. The way there is quick to find, from wherever the egg has rolled.
import ./egg { Egg }
import ./nests { Nest }
import ./organs { Organ }
import ./outlook { outlooks }
import ./routing { Route, routes_from }
import ./wording { listed }

part guidance_proofs

fn warmth_tonight(egg: Egg) -> Int {
  claim if egg.rested() is some(next) {
    result == Organ.all.sum(organ => next.heat(organ) - egg.heat(organ))
  }

  Organ.all.sum(organ => Int(egg.intake_tonight(organ)))
}

// The ways for the egg to lie tonight that keep the best, and are the warmest of those that do.
pub fn havens(nest: Nest, egg: Egg) -> List<Egg> {
  require not egg.is_ready()

  claim not result.is_empty()
  claim every there: Egg { result.has(there) == is_haven(nest, egg, there) }

  evenings = keeping_best(nest, egg)
  most = evenings.map(warmth_tonight).max()
  evenings.filter(evening => warmth_tonight(evening) == most)
}

fn keeping_best(nest: Nest, egg: Egg) -> List<Egg> {
  require not egg.is_ready()

  claim not result.is_empty()
  claim every there: Egg { result.has(there) == keeps_best(nest, egg, there) }

  routes = routes_from(egg)
  mornings = routes.map(route => route.end.rested() else panic("no roll makes an egg ready"))
  bests = outlooks(nest, mornings).map(outlook => outlook.best)

  // Every way of playing on begins with one of these nights, so the egg's best is the best of them.
  best = bests.max() else panic("the egg can always stay where it is")
  proof best_night_keeps_best(nest, egg, routes, bests, best)
  var found = List<Egg>()
  for i, route in routes {
    invariant every there: Egg {
      found.has(there) == any k in 0..i { routes[k].end == there and bests[k] == best }
    }

    if bests[i] == best { found.push(route.end) }
  }

  found
}

pub fn route_to_nearest(egg: Egg, havens: [Egg]) -> Route? {
  claim if result is some(route) {
    rolled_along(egg, route.rolls) == route.end and havens.has(route.end)
  }

  claim (result is none) == every haven in havens { not can_roll_to(egg, haven) }

  routes = routes_from(egg)
  proof routes_reach_all(egg, routes)
  routes.first_where(route => havens.has(route.end))
}

pub fn in_words(route: Route) -> Text {
  if route.rolls.is_empty() { return "Rest here." }
  "Roll {listed(route.rolls.map(way => "{way.name}"))}, then rest."
}

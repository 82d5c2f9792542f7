// The route that the mother gives when she's asked. Choosing where to rest is slow, and holds all
// day. The way there is quick to find, from wherever the egg has rolled.
import ./diary { listed }
import ./egg { Egg, Route }
import ./nests { Nest }
import ./organs { Organ }
import ./outlook { outlooks }

fn warmth_tonight(egg: Egg) -> Int { Organ.all.sum(organ => Int(egg.intake_tonight(organ))) }

// The ways for the egg to lie tonight that keep the best, and are the warmest of those that do.
pub fn havens(nest: Nest, egg: Egg) -> List<Egg> {
  require not egg.is_ready()

  evenings = egg.routes().map(route => route.end)
  mornings = evenings.map(evening => evening.rested() else panic("no roll makes an egg ready"))
  ahead = outlooks(nest, mornings)
  merits = List.filled_by(evenings.size, i => (ahead[i].best, warmth_tonight(evenings[i])))
  highest = merits.max()
  var found = List<Egg>()
  for i, evening in evenings {
    if merits[i] == highest { found.push(evening) }
  }

  found
}

pub fn route_to_nearest(egg: Egg, havens: [Egg]) -> Route? {
  egg.routes().first_where(route => havens.has(route.end))
}

pub fn in_words(route: Route) -> Text {
  if route.rolls.is_empty() { return "Rest here." }
  "Roll {listed(route.rolls.map(way => "{way.name}"))}, then rest."
}

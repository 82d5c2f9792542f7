// What "within reach" and "the best" mean, in terms of the real egg and every way of playing on.
// The search and the mother are proved against these. Nothing here runs.
import ./body { Body }
import ./egg { Egg }
import ./moves { Move, handled }
import ./nests { Nest, Wish }
import ./pose { Direction }
import ./retracing { trying_a_route_costs_nothing }

// This list has no limit on its length.
pub spec data Play { moves: List<Move> }

// The body that some moves hatch, or none if one is refused or they stop short of ten nights.
pub spec fn hatched(egg: Egg, moves: [Move]) -> Body? {
  end = try handled(egg, moves)
  if end.nights.size == 10 { Body.inside(end) } else { none }
}

pub spec fn can_hatch(egg: Egg, body: Body) -> Bool {
  any play: Play { hatched(egg, play.moves) == body }
}

pub spec fn grants_all(body: Body, wishes: [Wish]) -> Bool {
  every wish in wishes { wish.is_granted(body) }
}

// Some way of playing on hatches a dragon that grants all these wishes.
pub spec fn can_grant(egg: Egg, wishes: [Wish]) -> Bool {
  any body: Body { can_hatch(egg, body) and grants_all(body, wishes) }
}

// Some way of playing on grants this many of the nest's wishes, and none grants more.
pub spec fn is_best(nest: Nest, egg: Egg, best: Int) -> Bool {
  (any body: Body { can_hatch(egg, body) and nest.wishes_granted(body) == best })
    and every body: Body {
      if can_hatch(egg, body) { nest.wishes_granted(body) <= best }
    }
}

pub proof fn one_way(egg: Egg, play: Play, body: Body) {
  require hatched(egg, play.moves) == body

  claim can_hatch(egg, body)
}

pub proof fn ready_egg_can_hatch(egg: Egg) {
  require egg.is_ready()

  claim can_hatch(egg, Body.inside(egg))
}

// No move opens a future that the egg hadn't got, so a wish that's lost stays lost.
pub proof fn move_adds_no_future(egg: Egg, move: Move, next: Egg) {
  require handled(egg, [move]) == next

  claim every body: Body {
    if can_hatch(next, body) { can_hatch(egg, body) }
  }

  prove every body: Body {
    every play: Play {
      if hatched(next, play.moves) == body { can_hatch(egg, body) }
    }
  } by {
    one_way(egg, Play { moves: [move] + play.moves }, body)
  }
}

// Nor does a roll close one, since it can be rolled back.
pub proof fn roll_changes_no_future(egg: Egg, way: Direction, next: Egg) {
  require egg.rolled(way) == next

  claim every body: Body { can_hatch(next, body) == can_hatch(egg, body) }

  trying_a_route_costs_nothing(egg, [way], next)
  move_adds_no_future(egg, :roll(way), next)
  move_adds_no_future(next, :roll(way.opposite()), egg)
}

pub proof fn every_egg_can_hatch(egg: Egg) {
  decreases 10 - egg.nights.size

  claim any body: Body { can_hatch(egg, body) }

  if egg.rested() is some(next) {
    every_egg_can_hatch(next)
    move_adds_no_future(egg, :rest, next)
  } else {
    ready_egg_can_hatch(egg)
  }
}

// On hatching day, the best is just what the dragon grants.
pub proof fn ready_egg_grants_its_best(nest: Nest, egg: Egg, best: Int) {
  require egg.is_ready() and is_best(nest, egg, best)

  claim nest.wishes_granted(Body.inside(egg)) == best
}

// Proofs that the search's positions and shortcuts lose nothing. Nothing here runs.
part of search

import ./moves { Move }
import ./reach { Play, can_hatch, grants_all, hatched, move_adds_no_future, ready_egg_can_hatch }
import ./retracing { trying_a_route_costs_nothing }

// The search, without its shortcuts.
spec fn is_winnable(quest: Quest, at: Position) -> Bool {
  decreases (10 - at.nights, at.rolls_left)

  if at.nights == 10 { return grants_all(Body { heat: at.heat }, quest.wishes) }
  is_winnable(quest, quest.rested(at)) or any way: Direction {
    quest.rolled(at, way) is some(next) and is_winnable(quest, next)
  }
}

proof fn ruled_out_is_lost(quest: Quest, at: Position, wish: Wish) {
  require quest.wishes.has(wish) and quest.rules_out(at, wish)
  decreases (10 - at.nights, at.rolls_left)

  claim not is_winnable(quest, at)

  if at.nights < 10 {
    ruled_out_is_lost(quest, quest.rested(at), wish)
    prove every way: Direction {
      if quest.rolled(at, way) is some(next) { not is_winnable(quest, next) }
    } by {
      if quest.rolled(at, way) is some(next) { ruled_out_is_lost(quest, next, wish) }
    }
  }
}

// The position is the egg's, but for its rolls.
spec fn stands_for(quest: Quest, at: Position, egg: Egg) -> Bool {
  egg.cave == quest.cave
    and egg.calendar == quest.calendar
    and at.nights == egg.nights.size
    and at.place == egg.place
    and at.pose == egg.pose
    and every organ: Organ { at.heat.of(organ) == min(egg.heat(organ), quest.cap(organ)) }
}

proof fn caps_change_no_wish(quest: Quest, at: Position, egg: Egg) {
  require stands_for(quest, at, egg)

  claim grants_all(Body { heat: at.heat }, quest.wishes)
    == grants_all(Body.inside(egg), quest.wishes)

  prove every wish in quest.wishes {
    wish.is_granted(Body { heat: at.heat }) == wish.is_granted(Body.inside(egg))
  }
}

proof fn nights_agree(quest: Quest, at: Position, egg: Egg) {
  require stands_for(quest, at, egg) and at.nights < 10

  claim egg.rested() is some(next)
    and next.trail.is_empty()
    and stands_for(quest, quest.rested(at), next)
}

// A real egg may get a roll back, so it has at least the rolls that its position has.
proof fn egg_can_follow(quest: Quest, at: Position, egg: Egg) {
  require stands_for(quest, at, egg) and at.rolls_left <= 4 - egg.trail.size
  require is_winnable(quest, at)
  decreases (10 - at.nights, at.rolls_left)

  claim can_grant(egg, quest.wishes)

  if at.nights == 10 {
    // The position's capped heat grants just what the egg's real heat does.
    caps_change_no_wish(quest, at, egg)
    ready_egg_can_hatch(egg)
  } else if is_winnable(quest, quest.rested(at)) {
    if egg.rested() is some(next) {
      egg_can_follow(quest, quest.rested(at), next)
      move_adds_no_future(egg, :rest, next)
    }
  } else {
    prove every way: Direction {
      if quest.rolled(at, way) is some(there) and is_winnable(quest, there) {
        can_grant(egg, quest.wishes)
      }
    } by {
      if quest.rolled(at, way) is some(there) and egg.rolled(way) is some(next) {
        egg_can_follow(quest, there, next)
        move_adds_no_future(egg, :roll(way), next)
      }
    }
  }
}

// There's no winning from where the egg lies, or from anywhere back along today's trail.
spec fn is_doomed(quest: Quest, egg: Egg) -> Bool {
  decreases egg.trail.size

  if egg.cave != quest.cave or egg.calendar != quest.calendar { return false }
  if is_winnable(quest, quest.position_of(egg)) { return false }
  last = egg.trail.last() else return true
  egg.rolled(last.opposite()) is some(before) and is_doomed(quest, before)
}

proof fn night_keeps_doom(quest: Quest, egg: Egg, next: Egg) {
  require is_doomed(quest, egg) and egg.rested() == next

  claim is_doomed(quest, next)

  nights_agree(quest, quest.position_of(egg), egg)
  prove quest.position_of(next) == quest.rested(quest.position_of(egg))
}

proof fn roll_keeps_doom(quest: Quest, egg: Egg, way: Direction, next: Egg) {
  require is_doomed(quest, egg) and egg.rolled(way) == next

  claim is_doomed(quest, next)

  if not egg.is_way_back(way) {
    trying_a_route_costs_nothing(egg, [way], next)
    prove quest.rolled(quest.position_of(egg), way) == quest.position_of(next)
  }
}

proof fn doom_is_final(quest: Quest, egg: Egg, moves: [Move], body: Body) {
  require is_doomed(quest, egg) and hatched(egg, moves) == body

  claim not grants_all(body, quest.wishes)

  if moves.size == 0 {
    caps_change_no_wish(quest, quest.position_of(egg), egg)
  } else if moves[0] is :roll(way) {
    if egg.rolled(way) is some(next) {
      roll_keeps_doom(quest, egg, way, next)
      doom_is_final(quest, next, moves[1..], body)
    }
  } else if egg.rested() is some(next) {
    night_keeps_doom(quest, egg, next)
    doom_is_final(quest, next, moves[1..], body)
  }
}

proof fn winnable_is_within_reach(quest: Quest, egg: Egg) {
  require egg.trail.is_empty() and egg.cave == quest.cave and egg.calendar == quest.calendar

  claim is_winnable(quest, quest.position_of(egg)) == can_grant(egg, quest.wishes)

  if is_winnable(quest, quest.position_of(egg)) {
    egg_can_follow(quest, quest.position_of(egg), egg)
  } else {
    prove every body: Body {
      every play: Play {
        if hatched(egg, play.moves) == body { not grants_all(body, quest.wishes) }
      }
    } by {
      doom_is_final(quest, egg, play.moves, body)
    }
  }
}

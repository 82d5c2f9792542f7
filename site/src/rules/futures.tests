// A slow, plain way to see an egg's future, which tries every move on the real egg. It shares
// nothing with the search.
import random
import ./body { Body }
import ./egg { Egg }
import ./handling
import ./nests { Nest }
import ./pose { Direction }
import ./cave

pub fn egg_after(nest: Nest, moves: Str) -> Egg {
  handling.replay(nest, moves) else panic("a move was refused")
}

// Rolls and rests at random, until the morning after this many nights.
pub fn wandered(start: Egg, nights: Int, seed: u32) -> Egg {
  var dice = random.new(seed), egg = copy start
  while egg.nights.size < nights {
    for _ in 0..dice.below(7) { egg = egg.rolled(Direction.all[dice.below(4)]) else continue }
    egg = egg.rested() else panic("there are only ten nights")
  }

  egg
}

// Every body that can still hatch from an egg.
pub fn every_body(start: Egg) -> List<Body> {
  var eggs: List<Egg> = [start], bodies = Set<Body>()
  var seen = Set<(Int, Body, cave.Place, pose.Pose, List<Direction>)>()
  while eggs.pop() is some(egg) {
    body = Body.inside(egg)
    if egg.is_ready() {
      bodies.add(body)
      continue
    }

    state = (egg.day(), body, egg.place, egg.pose, egg.trail)
    if seen.has(state) { continue }
    seen.add(state)
    eggs.extend(Direction.all.filter_map(way => egg.rolled(way)))
    eggs.push(egg.rested() else panic("the egg isn't ready"))
  }

  bodies.keys()
}

// The handlings that come of doing as the mother says, from the ticket that added her.
pub table mothers_way(nest: Nest) -> Str {
  :hollow  => "E--ESE--WNES--WNW-EES--N-"
  :ledge   => "ESWS-E-ESEN-EENN--WNES--ESWN---"
  :pools   => "NWW-SS--N----NEES-ENNE--"
  :narrows => "SENE-E-----EEN-SSEN-WSSE--"
  :geysers => "SESE-NNNN-SSSS-WN-WWWW-NEN--SSSE-EEE-WWW-"
  :caldera => "SSE-EN-WSEE-EEEN-WNW-ESSW-SENW--WWN--"
}

// An egg that went her way for some nights, and then wandered. Few random eggs keep many wishes.
pub fn strayed(nest: Nest, good_nights: Int, nights: Int, seed: u32) -> Egg {
  days = mothers_way(nest).split('-').list()[..good_nights]
  wandered(egg_after(nest, days.map(day => "{day}-").join("")), nights, seed)
}

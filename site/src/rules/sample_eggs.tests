// The eggs that the tests share, and the handlings that make them.
import random
import ./egg { Egg }
import ./handling
import ./nests { Nest }
import ./pose { Direction }

pub fn egg_after(nest: Nest, moves: Str) -> Egg {
  handling.replay(nest, moves) else panic("a move was refused")
}

// A way to grant all three wishes that owes nothing to the mother, and so shows that a nest can be
// won even if she's wrong. Her way, below, can't replace it. Tests need these to follow every hint,
// and to have no heat to spare in The Caldera, and hers do neither.
pub table solution(nest: Nest) -> Str {
  :hollow  => "-E--NN--SEE---ES-WS-"
  :ledge   => "-SE----SEE-EENN-WSEN---"
  :pools   => "--E-NWW-WW----E--"
  :narrows => "-SENE-E----EES-EN-WSSE--"
  :geysers => "SENE-SWSE-WNEN---WS-E-WWWS-EEE-WWW-"
  :caldera => "ESE-SEE--ESWN-WWN---SWNE--SEE-"
}

// What comes of doing as the mother says each day. It grants all three too, and pins her choices.
pub table mothers_way(nest: Nest) -> Str {
  :hollow  => "E--ESE--WNES--WNW-EES--N-"
  :ledge   => "ESWS-E-ESEN-EENN--WNES--ESWN---"
  :pools   => "NWW-SS--N----NEES-ENNE--"
  :narrows => "SENE-E-----EEN-SSEN-WSSE--"
  :geysers => "SESE-NNNN-SSSS-WN-WWWW-NEN--SSSE-EEE-WWW-"
  :caldera => "SSE-EN-WSEE-EEEN-WNW-ESSW-SENW--WWN--"
}

// Rolls and rests at random, until the morning after this many nights.
pub fn wandered(start: Egg, nights: Int, seed: u32) -> Egg {
  var dice = random.new(seed), egg = copy start
  while egg.nights.size < nights {
    for _ in 0..dice.below(7) { egg = egg.rolled(Direction.all[dice.below(4)]) else continue }
    egg = egg.rested() else panic("there are only ten nights")
  }

  egg
}

// An egg that went her way for some nights, and then wandered. Few random eggs keep many wishes.
pub fn strayed(nest: Nest, good_nights: Int, nights: Int, seed: u32) -> Egg {
  days = mothers_way(nest).split('-').list()[..good_nights]
  wandered(egg_after(nest, days.map(day => "{day}-").join("")), nights, seed)
}

// What it means to make a list of moves with the real egg. The claims about rolling back, routes,
// the outlook and the mother are all stated in these terms. Nothing here runs.
import ./egg { Egg }
import ./pose { Direction }

pub type Move = roll(Direction) | rest

// The egg after some moves, or none if one of them is refused.
pub spec fn handled(egg: Egg, moves: [Move]) -> Egg? {
  first = moves.first() else return egg
  match first {
    :roll(direction) => handled(try egg.rolled(direction), moves[1..])
    :rest => handled(try egg.rested(), moves[1..])
  }
}

// The egg after some rolls with no night between them, or none if one is refused.
pub spec fn rolled_along(egg: Egg, path: [Direction]) -> Egg? {
  first = path.first() else return egg
  rolled_along(try egg.rolled(first), path[1..])
}

pub proof fn one_more_roll(egg: Egg, path: [Direction], there: Egg, last: Direction) {
  require rolled_along(egg, path) == there

  claim rolled_along(egg, path + [last]) == there.rolled(last)

  if path.size > 0 and egg.rolled(path[0]) is some(next) {
    one_more_roll(next, path[1..], there, last)
  }
}

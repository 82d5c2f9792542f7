// What can still come true of a nest's wishes.
import ./egg { Egg }
import ./nests { Nest, Wish }
import ./body { Body }
import ./reach { can_grant, can_hatch, grants_all, is_best }
import ./search { which_can_grant }

// `best` is the most wishes that any one dragon from an egg can grant.
pub data Outlook { best: Int, out_of_reach: List<Wish> }

pub spec fn is_true_of(nest: Nest, egg: Egg, outlook: Outlook) -> Bool {
  is_best(nest, egg, outlook.best) and every wish: Wish {
    outlook.out_of_reach.has(wish) == (nest.wishes().has(wish) and not can_grant(egg, [wish]))
  }
}

// An outlook for each of some eggs, as they are in the morning.
pub fn outlooks(nest: Nest, eggs: [Egg]) -> List<Outlook> {
  require every egg in eggs {
    egg.trail.is_empty() and egg.cave == eggs[0].cave and egg.calendar == eggs[0].calendar
  }

  claim result.size == eggs.size
  claim every i, egg in eggs { is_true_of(nest, egg, result[i]) }

  [a, b, c] = nest.wishes() else { panic("a nest has three wishes") }
  (with_a, with_b) = (which_can_grant([a], eggs), which_can_grant([b], eggs))
  (with_c, with_ab) = (which_can_grant([c], eggs), which_can_grant([a, b], eggs))
  (with_ac, with_bc) = (which_can_grant([a, c], eggs), which_can_grant([b, c], eggs))
  with_all = which_can_grant([a, b, c], eggs)

  var found = List<Outlook>()
  for i in 0..eggs.size {
    invariant found.size == i and every k in 0..i { is_true_of(nest, eggs[k], found[k]) }

    var out_of_reach = List<Wish>()
    if not with_a[i] { out_of_reach.push(a) }
    if not with_b[i] { out_of_reach.push(b) }
    if not with_c[i] { out_of_reach.push(c) }
    has_pair = with_ab[i] or with_ac[i] or with_bc[i]
    best = most_wishes(with_all[i], has_pair, with_a[i] or with_b[i] or with_c[i])
    proof best_from_groups(nest, eggs[i], a, b, c, best)
    found.push(Outlook { best, out_of_reach })
  }

  found
}

table most_wishes(all_three: Bool, some_two: Bool, some_one: Bool) -> Int {
  true | _    | _    => 3
  _    | true | _    => 2
  _    | _    | true => 1
  _    | _    | _    => 0
}

proof fn best_from_groups(nest: Nest, egg: Egg, a: Wish, b: Wish, c: Wish, best: Int) {
  require nest.wishes() == [a, b, c]
  require best == most_wishes(
    can_grant(egg, [a, b, c]),
    can_grant(egg, [a, b]) or can_grant(egg, [a, c]) or can_grant(egg, [b, c]),
    can_grant(egg, [a]) or can_grant(egg, [b]) or can_grant(egg, [c]),
  )

  claim is_best(nest, egg, best)

  reach.every_egg_can_hatch(egg)
  prove every body: Body {
    nest.wishes_granted(body) == most_wishes(
      grants_all(body, [a, b, c]),
      grants_all(body, [a, b]) or grants_all(body, [a, c]) or grants_all(body, [b, c]),
      grants_all(body, [a]) or grants_all(body, [b]) or grants_all(body, [c]),
    )
  }
}

// A history has an egg's outlook on each morning from the first, so night n comes before item n.
pub fn night_that_lost(history: [Outlook], wish: Wish) -> Int? {
  history.find_where(outlook => outlook.out_of_reach.has(wish))
}

// The last day on whose morning all three wishes could come true together, if they can't now.
pub fn day_to_go_back_to(history: [Outlook]) -> Int? {
  night = try history.find_where(outlook => outlook.best < 3)
  if night == 0 { none } else { night }
}

// On the morning of the day that's named, one dragon could still grant all three wishes, and on the
// next morning none could.
pub proof fn the_day_named_is_the_turning_point(
  nest: Nest,
  mornings: [Egg],
  history: [Outlook],
  day: Int,
) {
  require history.size <= mornings.size
  require every i, outlook in history { is_true_of(nest, mornings[i], outlook) }
  require day_to_go_back_to(history) == day

  claim can_grant(mornings[day - 1], nest.wishes())
  claim not can_grant(mornings[day], nest.wishes())
}

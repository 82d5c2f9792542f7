// What can still come true of a nest's wishes.
import ./egg { Egg }
import ./nests { Nest, Wish }
import ./search { which_can_grant }

// `best` is the most wishes that any one dragon from an egg can grant.
pub data Outlook { best: Int, out_of_reach: List<Wish> }

// An outlook for each of some eggs, as they are in the morning.
pub fn outlooks(nest: Nest, eggs: [Egg]) -> List<Outlook> {
  [a, b, c] = nest.wishes() else { panic("a nest has three wishes") }
  (with_a, with_b) = (which_can_grant([a], eggs), which_can_grant([b], eggs))
  (with_c, with_ab) = (which_can_grant([c], eggs), which_can_grant([a, b], eggs))
  (with_ac, with_bc) = (which_can_grant([a, c], eggs), which_can_grant([b, c], eggs))
  with_all = which_can_grant([a, b, c], eggs)

  var found = List<Outlook>()
  for i in 0..eggs.size {
    var out_of_reach = List<Wish>()
    if not with_a[i] { out_of_reach.push(a) }
    if not with_b[i] { out_of_reach.push(b) }
    if not with_c[i] { out_of_reach.push(c) }
    has_pair = with_ab[i] or with_ac[i] or with_bc[i]
    best = most_wishes(with_all[i], has_pair, with_a[i] or with_b[i] or with_c[i])
    found.push(Outlook { best, out_of_reach })
  }

  found
}

table most_wishes(all_three: Bool, some_two: Bool, some_one: Bool) -> Int {
  true | _    | _    => 3
  _    | true | _    => 2
  _    | _    | true => 1
  _    | _    | _    => 0
}

// A history has an egg's outlook on each morning from the first, so night n comes before item n.
pub fn night_that_lost(history: [Outlook], wish: Wish) -> Int? {
  history.find_where(outlook => outlook.out_of_reach.has(wish))
}

// The last day on whose morning all three wishes could come true together, if they can't now.
pub fn day_to_go_back_to(history: [Outlook]) -> Int? {
  night = try history.find_where(outlook => outlook.best < 3)
  if night == 0 { none } else { night }
}

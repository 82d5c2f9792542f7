import ./futures { every_body }
import ./model { egg_in_random_cave }
import ./sample_eggs { wandered }

test "in any cave, the search finds what trying every move finds" (seed: u32, wishes: [Wish; 2]) {
  set_time_limit(120s)
  start = egg_in_random_cave(seed)
  eggs = [8, 9, 10].map(nights => wandered(start, nights, seed))
  futures = eggs.map(every_body)
  for wanted in [wishes[..1], wishes[..]] {
    expect which_can_grant(wanted, eggs)
      == futures.map(bodies => bodies.any(body => wanted.all(wish => wish.is_granted(body))))
  }
}

expect which_can_grant([:gait(:fly)], []) == []

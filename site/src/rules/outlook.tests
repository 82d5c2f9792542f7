import ./futures { every_body }
import ./sample_eggs { egg_after, strayed }

fn outlook_after(nest: Nest, moves: Str) -> (Int, List<Text>) {
  outlook = outlooks(nest, [egg_after(nest, moves)])[0]
  (outlook.best, outlook.out_of_reach.map(wish => wish.label()))
}

test "a new egg can grant all three wishes" { expect outlook_after(each(Nest.all), "") == (3, []) }

test "wishes are lost one by one in a Warm Hollow egg that's left on its vent" {
  expect outlook_after(:hollow, "E--") == (3, [])
  expect outlook_after(:hollow, "E---") == (2, ["a dragon that flies"])
  expect outlook_after(:hollow, "E-----") == (2, ["a dragon that flies"])
  expect outlook_after(:hollow, "E------") == (1, ["a dragon that flies", "a full-grown tail"])
}

test "each wish may be within reach when all three together aren't" {
  expect outlook_after(:caldera, "-") == (2, [])
}

test "every wish can be lost before the egg hatches" {
  expect outlook_after(:geysers, "SENE------").0 == 1
  expect outlook_after(:geysers, "SENE-------").0 == 0
}

test "the outlook is what trying every move finds" (nest: Nest, good_nights: u8, seed: u32) {
  set_time_limit(120s)
  eggs = [8, 9, 10].map(nights => strayed(nest, good_nights % 9, nights, seed))
  for i, outlook in outlooks(nest, eggs) {
    bodies = every_body(eggs[i])
    expect outlook.best == bodies.map(body => nest.wishes_granted(body)).max()
    expect outlook.out_of_reach
      == nest.wishes().filter(wish => not bodies.any(body => wish.is_granted(body)))
  }
}

test "going back is offered from the first morning that's short of three wishes" {
  (perfect, short) = (Outlook { best: 3, out_of_reach: [] }, Outlook { best: 2, out_of_reach: [] })
  expect day_to_go_back_to([]) is none and day_to_go_back_to([perfect, perfect]) is none
  expect day_to_go_back_to([perfect, perfect, short, short]) == 2

  // A nest whose wishes never went together would have no such day.
  expect day_to_go_back_to([short]) is none
}

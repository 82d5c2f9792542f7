import ./organs { Days }

pub fn new_egg() -> Egg {
  (early, late) = (Days { first: 1, last: 2 }, Days { first: 9, last: 10 })
  Egg(Cave("E3..... ..~.... #...... ....... ......."), Calendar {
    left_wing: early,
    right_wing: early,
    horns: late,
    fire: late,
    scales: late,
    tail: late,
  })
}

pub fn new_egg_after(path: [Direction]) -> Egg {
  var egg = new_egg()
  for direction in path { egg.roll(direction) }
  egg
}

test "the egg won't roll into rock or lava, or a fifth time in a day" {
  expect new_egg_after([:north]) fails Refusal.rock
  expect new_egg_after([:south, :south]) fails Refusal.rock
  expect new_egg_after([:south, :east, :east]) fails Refusal.lava
  expect new_egg_after([:east, :east, :east, :east, :east]) fails Refusal.out_of_rolls
}

test "rolling back gives back the rolls and the pose" {
  expect new_egg_after([:east, :south, :south, :east, :west, :north, :north, :west]) == new_egg()
}

test "an egg that's left on a vent grows one organ, and only on that organ's days" {
  var egg = new_egg_after([:east])
  for _ in 0..days_to_hatch { egg.rest() }
  expect Organ.all.map(organ => egg.heat(organ)) == [0, 6, 0, 0, 0, 0]
  expect egg.rest() fails Refusal.ready_to_hatch
  expect egg.roll(:west) fails Refusal.ready_to_hatch
}

test "a new day has four rolls, and going back along yesterday's trail spends them" {
  var egg = new_egg_after([:east, :south])
  egg.rest()
  expect egg.rolls_left() == 4
  egg.roll(:north)
  egg.roll(:west)
  expect egg.rolls_left() == 2 and egg.pose == Pose()
}

test "a winding path that took three days is retraced in two" {
  var egg = new_egg()
  days: List<List<Direction>> = [
    [:east, :south, :south], [:east, :south], [:east, :north],
    [:south, :west, :north, :west], [:north, :north, :west],
  ]

  for day, trail in days {
    expect (egg.pose == Pose()) == (day == 0)
    for direction in trail { egg.roll(direction) }
    egg.rest()
  }

  expect egg.pose == Pose() and egg.place == new_egg().place
}

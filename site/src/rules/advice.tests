// Each nest's advice, against the rules. Each function here tries the advice in its own nest, and
// returns it with the figures that it found. So neither words nor rules can change alone.
import ./body { Body, adjective }
import ./cave { Night, places }
import ./egg { Egg }
import ./nests { Nest, Wish }
import ./organs { ByOrgan, Organ, grade_for }
import ./pose { Direction, Side }
import ./sample_eggs { egg_after, solution }

fn warmed_sides(night: Night) -> List<Side> { Side.all.filter(side => night.heat_on(side) > 0) }

// A good vent is any but the weakest kind.
fn on_good_vents(nest: Nest) -> Text {
  grade = Body.inside(egg_after(nest, "E--")).grade(:left_wing)
  egg = nest.new_egg()
  for place in places.filter(place => egg.cave.at(place) is :vent(2..)) {
    heats =
      [1, 2].map(number => Int(egg.cave.night(number, place, egg.pose).heat_on(egg.pose.down())))
    expect grade_for(heats[0]) != grade and grade_for(heats.sum()) == grade
  }

  "Two nights on a good vent make an organ {adjective(:left_wing, grade)}."
}

fn on_circles(nest: Nest) -> Text {
  start = nest.new_egg()
  for circle in ["ESWN", "SENW"] {
    home = egg_after(nest, circle)
    expect home.place == start.place and home.pose.down() != start.pose.down()
  }

  "Roll in a small circle to come home with another side down."
}

fn on_lava(nest: Nest) -> Text {
  egg = nest.new_egg()
  for place in places.filter(place => egg.cave.at(place).is_open()) {
    for pose in [egg.pose] + Direction.all.map(way => egg.pose.rolled(way)) {
      for way in Direction.all.filter(way => egg.cave.at(place.next(way)) == :lava) {
        expect egg.cave.night(1, place, pose).heat_on(pose.facing(way)) > 0
      }
    }
  }

  // The mother hopes for scales that got no heat, and one night that faces lava spoils them.
  cold_scales = Wish.organ(:scales, :tiny)
  spoiled = egg_after(nest, "NW-")
  expect nest.wishes().has(cold_scales) and spoiled.nights[0].from_below == 0
  expect not cold_scales.is_granted(Body.inside(spoiled))
  "Lava warms any side that faces it, even one you'd keep cold."
}

fn on_two_flows(nest: Nest) -> Text {
  egg = nest.new_egg()
  between = places.filter(place => {
    flows = Direction.all.count(way => egg.cave.at(place.next(way)) == :lava)
    egg.cave.at(place) is :vent(_) and flows == 2
  })

  sides = between.map(place => warmed_sides(egg.cave.night(1, place, egg.pose)).size)
  expect not sides.is_empty() and sides.min() == sides.max()
  number = ["no", "one", "two", "three", "four", "five", "six"][sides[0]]
  "A vent between two lava flows warms {number} sides."
}

fn on_geysers(nest: Nest) -> Text {
  egg = nest.new_egg()
  geysers = places.filter(place => egg.cave.at(place) is :geyser(_))
  expect not geysers.is_empty()
  for place in geysers {
    blows = List.filled_by(10, i => egg.cave.night(i + 1, place, egg.pose).from_below > 0)
    for i in 1..blows.size { expect blows[i] != blows[i - 1] }
  }

  // An egg that moves between geysers can be warmed two nights running.
  expect egg_after(nest, "SENE-WS-").nights.all(night => night.from_below > 0)
  "A geyser blows on every other night, so keep moving."
}

// The most heat that any side can take in one night here, from below and from lava.
fn strongest_heats(egg: Egg) -> (Int, Int) {
  var (below, beside) = (0, 0)
  for place in places.filter(place => egg.cave.at(place).is_open()) {
    for number in 1..=2 {
      night = egg.cave.night(number, place, egg.pose)
      below = max(below, night.heat_on(egg.pose.down()))
      for way in Direction.all { beside = max(beside, night.heat_on(egg.pose.facing(way))) }
    }
  }

  (below, beside)
}

fn Body.cooled(self, organ: Organ) -> Body {
  heats = Organ.all.map(other => @heat.of(other) - if other == organ { 1 } else { 0 })
  [horns, left_wing, right_wing, fire, scales, tail] = heats else { panic("there are six organs") }
  Body { heat: ByOrgan { horns, left_wing, right_wing, fire, scales, tail } }
}

fn on_scarce_heat(nest: Nest) -> Text {
  egg = egg_after(nest, solution(nest))
  body = Body.inside(egg)
  expect nest.wishes_granted(body) == 3

  // With one heat less in any of these organs, a wish would be missed.
  needed = Organ.all.filter(organ => nest.wishes_granted(body.cooled(organ)) < 3)
  expect needed == [:horns, :left_wing, :right_wing, :fire]

  // There aren't enough nights to feed them all from below, and lava alone can't feed any.
  (below, beside) = strongest_heats(egg)
  expect needed.sum(organ => body.heat.of(organ).ceil_div(below)) > egg.nights.size
  for organ in needed {
    days = egg.calendar.of(organ)
    expect (days.last - days.first + 1) * beside < body.heat.of(organ)
  }

  "There's hardly a spark to spare. Use vents and lava together."
}

test "each nest's advice says what the rules do there" {
  nest = each(Nest.all)
  expect nest.advice == match nest {
    :hollow => on_good_vents(nest)
    :ledge => on_circles(nest)
    :pools => on_lava(nest)
    :narrows => on_two_flows(nest)
    :geysers => on_geysers(nest)
    :caldera => on_scarce_heat(nest)
  }
}

test "the figures in the help and the advice are those of real eggs" {
  expect egg_after(:geysers, "SENE-").heat(:horns) == 3
  two_nights = Body.inside(egg_after(:hollow, "E--"))
  expect two_nights.heat.left_wing == 6 and two_nights.grade(:left_wing) == :full
  one_winged = Body.inside(egg_after(:hollow, "E----------"))
  expect one_winged.grade(:right_wing) == :tiny and one_winged.gait() == :walk
}

// The help, against the rules. Each function here tries out what one sentence says, and returns
// that sentence with the figures that it found. So neither words nor rules can change alone.
import test_tabs { css }
import ../player { open_page }
import ../rules/body { Body, Gait, adjective }
import ../rules/cave { Cave }
import ../rules/egg { Egg }
import ../rules/futures { every_body }
import ../rules/guidance
import ../rules/handling
import ../rules/nests { Nest }
import ../rules/organs { ByOrgan, Calendar, Days, Grade, Organ, grade_for }
import ../rules/outlook { day_to_go_back_to, night_that_lost, outlooks }
import ../rules/pose { Direction, Pose, Side }
import ../rules/routing { routes_from }
import ../rules/sample_eggs { egg_after }
import ../rules/wording { listed }

with test_tabs

table in_words(number: Int) -> Text {
  4    => "four"
  10   => "ten"
  else => "{number}"
}

fn egg_in(map: Str, days: Days = Days { first: 1, last: 99 }) -> Egg {
  calendar = Calendar {
    horns: days,
    left_wing: days,
    right_wing: days,
    fire: days,
    scales: days,
    tail: days,
  }

  Egg(Cave(map), calendar)
}

// A cave with this tile on each side of the egg.
fn ringed_by(tile: Str) -> Text {
  "....... ...{tile}... ..{tile}E{tile}.. ...{tile}... ......."
}

// The heat that the organ on one side takes, on each night from now until the egg hatches.
fn nightly_heat(start: Egg, side: Side) -> List<Int> {
  var egg = copy start, heats = List<Int>()
  while not egg.is_ready() {
    egg.rest()
    heats.push(egg.heat(Organ.on(side)) - heats.sum())
  }

  heats
}

// Rolls onto a tile from each direction, and returns the heat that the underside takes each night.
fn heat_from_lying_on(tile: Str, days: Days = Days { first: 1, last: 99 }) -> List<Int> {
  found = Direction.all.map(direction => {
    egg = egg_in(ringed_by(tile), days: days).rolled(direction) else panic("the tile is closed")
    for side in Side.all.filter(side => side != egg.pose.down()) {
      expect nightly_heat(egg, side).sum() == 0
    }

    nightly_heat(egg, egg.pose.down())
  })

  expect found.all(heats => heats == found[0])
  found[0]
}

const open_floor = "E...... ....... ....... ....... ......."

fn on_time_and_rolls() -> Text {
  var egg = egg_in(open_floor), rolls_each_day = List<Int>()
  while not egg.is_ready() {
    var rolled = copy egg, rolls = 0
    while rolled.rolled(:east) is some(next) { (rolled, rolls) = (next, rolls + 1) }
    rolls_each_day.push(rolls)
    egg.rest()
  }

  expect rolls_each_day.min() == rolls_each_day.max()
  "You have {in_words(rolls_each_day.size)} days, and {in_words(rolls_each_day[0])} rolls a day."
}

// stage.tests looks at the badges.
fn on_turning() -> Text {
  for direction in Direction.all {
    var pose = Pose().rolled(direction), rolls = 1
    while pose != Pose() and rolls < 9 { (pose, rolls) = (pose.rolled(direction), rolls + 1) }
    expect rolls == 4
  }

  "Each roll tips the egg a quarter turn, and the badge on a tile shows which organ would land underneath."
}

fn on_rolling_back() -> Text {
  var egg = egg_in(open_floor)
  all_rolls = egg.rolls_left()
  for direction in [Direction.east, :south, :north, :west] { egg.roll(direction) }
  expect egg.rolls_left() == all_rolls

  // Yesterday's trail won't do.
  egg.roll(:east)
  egg.rest()
  egg.roll(:west)
  expect egg.rolls_left() == all_rolls - 1
  "Roll back along today's trail, and you get those rolls back."
}

fn on_vents_and_lava() -> Text {
  for number in 1..=3 {
    expect heat_from_lying_on("{number}").all(heat => heat == number)
  }

  // The lava is on every side of one egg, and only to the north of the other.
  (ringed, beside) = (egg_in(ringed_by("~")), egg_in("~...... E...... ....... ....... ......."))
  given = nightly_heat(beside, beside.pose.facing(:north))[0]
  for side in Side.all {
    way = Direction.all.first_where(direction => ringed.pose.facing(direction) == side)
    expect nightly_heat(ringed, side).all(heat => heat == if way is none { 0 } else { given })
    expect nightly_heat(beside, side).all(heat => heat == if way == :north { given } else { 0 })
  }

  "At night, a vent gives its number in heat to the side that's down, and lava gives {given} to each side that faces it."
}

fn on_geysers() -> Text {
  (odd, even) = (heat_from_lying_on("o"), heat_from_lying_on("e"))
  given = odd[0]
  expect odd == List.filled_by(odd.size, i => if i % 2 == 0 { given } else { 0 })
  expect even == odd.map(heat => given - heat)
  "A geyser gives {given} on every other night, and sleeps in between."
}

fn on_growth_days() -> Text {
  for i, heat in heat_from_lying_on("1", days: Days { first: 3, last: 5 }) {
    expect (heat > 0) == (3 <= i + 1 <= 5)
  }

  "An organ takes heat only on its own growth days."
}

// What an organ is called, as it gets more and more heat.
fn stages_of(organ: Organ) -> List<Text> {
  var stages = List<Text>()
  for heat in 0..=30 {
    stage = adjective(organ, grade_for(heat))
    if stages.last() != stage { stages.push(stage) }
  }

  stages
}

fn on_size_and_color() -> Text {
  for organ in Organ.all.filter(organ => organ != :scales) {
    expect stages_of(organ) == ["tiny", "small", "full-grown", "enormous"]
  }

  colors = stages_of(:scales)
  "Heat makes it bigger, except that scales turn from {colors[0]} to {listed(colors[1..])}."
}

// The grades that the help names for each gait. Both its words and its meaning come from these.
const flying_wings = [Grade.full, Grade.enormous]
const heavy_horns = Grade.enormous
const lifting_wings = Grade.enormous
const useless_wing = Grade.tiny
const lopsided_wings = (Grade.small, Grade.enormous)

fn gait_by_the_help(body: Body) -> Gait {
  (left, right) = (body.grade(:left_wing), body.grade(:right_wing))
  can_lift = body.grade(:horns) != heavy_horns or left == lifting_wings
  if left == right and flying_wings.has(left) and body.heat.tail > 0 and can_lift { return :fly }
  if left == useless_wing or right == useless_wing { return :walk }
  if (left, right) == lopsided_wings or (right, left) == lopsided_wings { :walk } else { :glide }
}

fn size(grade: Grade) -> Str { adjective(:left_wing, grade) }

fn on_gaits() -> Text {
  // Each digit is one organ's grade, so this is every kind of body, at both ends of each grade.
  for digits in 0..Grade.all.size.pow(6) {
    ranges = List.filled_by(
      6,
      i => Grade.all[digits / Grade.all.size.pow(i) % Grade.all.size].heat_range(),
    )
    for heats in [ranges.map(range => range.least), ranges.map(range => range.most else 30)] {
      [horns, left_wing, right_wing, fire, scales, tail] = heats else {
        panic("there are six organs")
      }

      body = Body { heat: ByOrgan { horns, left_wing, right_wing, fire, scales, tail } }
      expect (body, body.gait()) == (body, gait_by_the_help(body))
    }
  }

  "To fly, a dragon needs two {size(flying_wings[0])} wings or two {size(flying_wings[1])} ones,"
    + " and a tail that got some heat."
    + " Only {size(lifting_wings)} wings can lift {size(heavy_horns)} horns."
    + " It walks if a wing is {size(useless_wing)},"
    + " or if one is {size(lopsided_wings.0)} and the other {size(lopsided_wings.1)}."
    + " Any other dragon glides."
}

// This Warm Hollow egg did well until its ninth night, which left the fire gland too cold.
const late_slip = "E--ESE--WNES--WNW-N--"

// The most wishes that one dragon can grant, found by trying every move.
fn most_granted(egg: Egg) -> Int? {
  every_body(egg).map(body => Nest.hollow.wishes_granted(body)).max()
}

fn on_the_outlook() -> Text {
  (before, after) = (egg_after(:hollow, "E--ESE--WNES--WNW-N-"), egg_after(:hollow, late_slip))
  expect outlooks(:hollow, [before, after]).map(outlook => outlook.best) == [3, 2]
  expect most_granted(before) == 3 and most_granted(after) == 2
  expect routes_from(before).all(route => most_granted(route.end) == 3)
  "The outlook gives the most wishes that one dragon from this egg can still grant."
    + " Only a night can lower it, and never a roll."
}

// foresight.tests reads the dimmed wishes, and going_back.tests presses the button.
fn on_lost_wishes() -> Text {
  mornings = handling.mornings(late_slip).map(moves => egg_after(:hollow, moves))
  history = outlooks(:hollow, mornings)
  for wish in Nest.hollow.wishes() {
    can_come_true = every_body(mornings[9]).any(body => wish.is_granted(body))
    expect night_that_lost(history, wish) == if can_come_true { none } else { some(9) }
  }

  expect day_to_go_back_to(history) == mornings[8].day() and day_to_go_back_to(history[..9]) is none
  "A wish that no way of playing on can grant is dimmed, and names the night that lost it."
    + " Once all three can't come true together, you can go back to the last morning when they could."
    + " That loses the rolls and nights since then, so you're asked first."
}

// stage.tests looks at her marks, and counsel.tests counts the stars and tries asking too late.
fn on_asking() -> Text {
  var egg = egg_after(:hollow, "E--ESE--WNES--WNW-N-")
  while not egg.is_ready() {
    hers = guidance.route_to_nearest(egg, guidance.havens(:hollow, egg)) else panic("she has none")
    good = routes_from(egg).filter(route => most_granted(route.end.rested() else egg) == 3)
    merits = good.map(route => {
      (Organ.all.sum(organ => Int(route.end.intake_tonight(organ))), -route.rolls.size)
    })

    expect merits[good.find(hers) else panic("she lost a wish")] == merits.max()
    egg = hers.end.rested() else panic("the egg isn't ready")
  }

  expect Nest.hollow.wishes_granted(Body.inside(egg)) == 3
  stray = egg_after(:hollow, "N")
  way = guidance.route_to_nearest(stray, guidance.havens(:hollow, stray))?.rolls
  expect way == [Direction.south, :east]
  "She shows today's route, and the organ that would be underneath at its end."
    + " It may begin by rolling back."
    + " Of the routes that keep the outlook as it is,"
    + " she picks the one that gives the most heat tonight, and then the shortest."
    + " Do as she says each day, and that many wishes come true. Stars count the same with her help."
    + " She can't be asked on hatching day, or once no wish can come true."
}

// trying_again.tests presses the button, for a friend's dragon too, and looks at the roost and the
// question.
fn on_trying_again() -> Text {
  hatched = egg_after(:hollow, "{late_slip}-")
  mornings = handling.mornings(handling.write(hatched)).map(moves => egg_after(:hollow, moves))
  day = day_to_go_back_to(outlooks(:hollow, mornings)) else panic("it missed a wish")
  expect most_granted(handling.on_morning(:hollow, hatched, day)) == 3
  expect most_granted(handling.on_morning(:hollow, hatched, day + 1)) == 2
  "If a dragon missed a wish,"
    + " its page lets you try again from the last morning when all three could come true together."
    + " You get its egg as it was then, in its own nest, even if the dragon is a friend's."
    + " Your roost stays as it is until that egg hatches."
    + " If you're raising another egg in that nest, you're asked before it's replaced."
}

test "the help says what the rules do, and nothing else" {
  set_time_limit(120s)
  tab = open_page()
  tab.click("How to play")

  // pointer.tests, keys.tests and stage.tests try the controls, keys and marks that are named here.
  expect tab.texts(css(".help section > :not(dl)")) == [
    "Roll",
    "{on_time_and_rolls()} Click a tile, drag the egg or use the arrows. {on_turning()} {on_rolling_back()}",
    "Rest",
    "{on_vents_and_lava()} {on_geysers()} The number that the egg covers is shown beside it."
      + " {on_growth_days()} {on_size_and_color()}",
    "Hatch",
    on_gaits(),
    "Look ahead",
    "{on_the_outlook()} {on_lost_wishes()}",
    "Ask the mother",
    on_asking(),
    "Try again",
    on_trying_again(),
    "Keys",
  ]
  expect tab.texts(css(".help dt, .help dd")).join(" | ")
    == "Roll north | ↑ | Roll south | ↓ | Roll west | ← | Roll east | → | Rest for the night | R"
      + " | Hold to the lava, or set down | H | Undo | Z | Ask the mother | M"
}

import ./body { Body }
import ./futures { every_body }
import ./handling
import ./pose { Direction }
import ./sample_eggs { egg_after, mothers_way, strayed }

// As on the page, the havens are found in the morning, and the route from where the egg lies.
fn advice(nest: Nest, egg: Egg) -> Route {
  morning = handling.mornings(handling.write(egg))[egg.nights.size]
  route_to_nearest(egg, havens(nest, egg_after(nest, morning))) else panic("she has no route")
}

fn said_after(nest: Nest, moves: Str) -> Text { in_words(advice(nest, egg_after(nest, moves))) }

fn obeyed(nest: Nest, moves: Str) -> Egg {
  var egg = egg_after(nest, moves)
  while not egg.is_ready() {
    for way in advice(nest, egg).rolls { egg.roll(way) }
    egg.rest()
  }

  egg
}

expect said_after(:hollow, "") == "Roll east, then rest."
expect said_after(:hollow, "E") == "Rest here."
expect said_after(:caldera, "-") == "Roll east, north and east, then rest."

test "a tie goes by the first roll that differs" {
  expect havens(:hollow, egg_after(:hollow, "E--")).has(egg_after(:hollow, "E--WNW"))
  expect said_after(:hollow, "E--") == "Roll east, south and east, then rest."
}

test "with no rolls left she goes back, to the warmer of the two spots that keep three wishes" {
  route = advice(:geysers, egg_after(:geysers, "NWWW"))
  expect in_words(route) == "Roll east, east, east, south, south, east, south and east, then rest."
  expect (route.end.place.column + 1, route.end.place.row + 1) == (6, 5)
  expect Organ.on(route.end.pose.down()) == :horns and warmth_tonight(route.end) == 4
}

test "doing as she says grants all three wishes in each nest" {
  set_time_limit(120s)
  nest = each(Nest.all)
  egg = obeyed(nest, "")
  expect handling.write(egg) == mothers_way(nest) and nest.wishes_granted(Body.inside(egg)) == 3
}

test "she makes the best of an egg that has lost two wishes" {
  egg = obeyed(:hollow, "E------")
  expect handling.write(egg) == "E------EES-WNES--N-"
  expect Nest.hollow.wishes().filter(wish => wish.is_granted(Body.inside(egg)))
    == [:organ(:fire, :full)]
}

fn plain_best(nest: Nest, egg: Egg) -> Int? {
  every_body(egg).map(body => nest.wishes_granted(body)).max()
}

// Every run of up to eight rolls that never undoes its own last one, which is as far as an egg
// goes.
fn plain_routes(egg: Egg, rolls: List<Direction>) -> List<(List<Direction>, Egg)> {
  var found: List<(List<Direction>, Egg)> = [(rolls, egg)]
  for way in Direction.all {
    if rolls.size == 8 or rolls.last() == way.opposite() { continue }
    found.extend(plain_routes(egg.rolled(way) else continue, rolls + [way]))
  }

  found
}

// Of the routes after which a night's rest leaves the best as it is, the one that gives the most
// heat tonight, then the shortest, and then the first by north, east, south and west.
fn plain_advice(nest: Nest, egg: Egg) -> List<Direction>? {
  best = plain_best(nest, egg)
  var choices = List<(Int, Int, List<Int>, List<Direction>)>()
  for (rolls, end) in plain_routes(egg, []) {
    next = try end.rested()
    if plain_best(nest, next) != best { continue }
    heat = Organ.all.sum(organ => next.heat(organ) - end.heat(organ))
    order =
      rolls.filter_map(way => [Direction.north, :east, :south, :west].find(way).map(i => Int(i)))
    choices.push((-heat, rolls.size, order, rolls))
  }

  choices.min_by(choice => (choice.0, choice.1, choice.2))?.3
}

test "from wherever the egg has rolled, she picks what a plain model picks" (
  nest: Nest,
  good_nights: u8,
  seed: u32,
  tries: [Direction; 6],
) {
  set_time_limit(120s)
  var egg = strayed(nest, good_nights % 9, 8 + seed % 2, seed)
  for way in tries { egg = egg.rolled(way) else continue }
  expect advice(nest, egg).rolls == plain_advice(nest, egg)
}

test "from any day, doing as she says hatches a dragon with exactly the best" (
  nest: Nest,
  good_nights: u8,
  seed: u32,
) {
  set_time_limit(120s)
  egg = strayed(nest, good_nights % 9, good_nights % 9 + 1, seed)
  hatched = obeyed(nest, handling.write(egg))
  expect nest.wishes_granted(Body.inside(hatched)) == outlooks(nest, [egg])[0].best
}

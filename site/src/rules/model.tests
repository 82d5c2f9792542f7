// Whole games in random caves, against a plain model that's written from README.md's "How to play".
// The model calls none of the rules' functions, so that a slip in one can't be in both.
import random
import ./body { Body }
import ./cave { Cave, Place }
import ./diary
import ./egg { Egg }
import ./organs { Calendar, Days, Organ }
import ./pose { Direction }

// Each organ sits in one of six slots, which are fixed to the cave.
type Slot = north | east | south | west | top | bottom

// The map's symbol that a part lay on or faced for one night, and the heat that came from it.
data Contact { night: Int, symbol: u8, heat: Int }

data Part {
  organ: Organ,
  slot: Slot,
  days: Days,
  heats: List<Int> = [],
  contacts: List<Contact> = [],
}

data Model {
  map: Text,
  column: Int,
  row: Int,
  parts: List<Part>,
  trail: List<Slot> = [],
  day: Int = 1,
}

// The slot that leads a roll, and the one that follows.
table slots_for(direction: Direction) -> (Slot, Slot) {
  :north => (:north, :south)
  :east  => (:east, :west)
  :south => (:south, :north)
  :west  => (:west, :east)
}

fn Model.beside(self, slot: Slot) -> (Int, Int) {
  match slot {
    :north => (@column, @row - 1)
    :east => (@column + 1, @row)
    :south => (@column, @row + 1)
    :west => (@column - 1, @row)
    :top | :bottom => (@column, @row)
  }
}

fn Model.symbol_at(self, slot: Slot) -> u8 {
  (column, row) = @beside(slot)
  if 0 <= column < 7 and 0 <= row < 5 { @map[7 * row + column] } else { '#' }
}

// Returns false if the roll is refused.
fn Model.roll(edit self, direction: Direction) -> Bool {
  (ahead, behind) = slots_for(direction)
  if @symbol_at(ahead) is '#' | '~' { return false }
  if @trail.last() == behind {
    _ = @trail.pop()
  } else if @trail.size < 4 {
    @trail.push(ahead)
  } else {
    return false
  }

  (@column, @row) = @beside(ahead)
  wheel = [Slot.top, ahead, :bottom, behind]
  for edit part in @parts {
    if wheel.find(part.slot) is some(i) { part.slot = wheel[(i + 1) % 4] }
  }

  true
}

fn Model.heat_at(self, slot: Slot) -> Int {
  match (slot, @symbol_at(slot)) {
    (:bottom, '1') => 1
    (:bottom, '2') => 2
    (:bottom, '3') => 3
    (:bottom, 'o') if @day % 2 == 1 => 3
    (:bottom, 'e') if @day % 2 == 0 => 3
    (:north | :east | :south | :west, '~') => 1
    else => 0
  }
}

fn Model.rest(edit self) {
  for i in 0..@parts.size {
    is_growing = @parts[i].days.first <= @day <= @parts[i].days.last
    heat = if is_growing { @heat_at(@parts[i].slot) } else { 0 }
    @parts[i].heats.push(heat)

    slot = @parts[i].slot
    if slot == :bottom or @symbol_at(slot) == '~' {
      @parts[i].contacts.push(Contact {
        night: @day,
        symbol: @symbol_at(slot),
        heat: @heat_at(slot),
      })
    }
  }

  @trail.clear()
  @day += 1
}

fn random_start(seed: u32) -> (Egg, Model) {
  var dice = random.new(seed), map = ""
  start = dice.below(35)
  for i in 0..35 {
    map.push(if i == start { 'E' } else { "..#~~123oe"[dice.below(10)] })
  }

  days = List.filled_by(6, _ => {
    (one, other) = (1 + dice.below(10), 1 + dice.below(10))
    Days { first: min(one, other), last: max(one, other) }
  })

  [horns, left_wing, right_wing, fire, scales, tail] = days else { panic("there are six organs") }
  parts: List<Part> = [
    Part { organ: :horns, slot: :north, days: horns },
    Part { organ: :left_wing, slot: :east, days: left_wing },
    Part { organ: :right_wing, slot: :west, days: right_wing },
    Part { organ: :fire, slot: :top, days: fire },
    Part { organ: :scales, slot: :bottom, days: scales },
    Part { organ: :tail, slot: :south, days: tail },
  ]

  egg = Egg(Cave(map), Calendar { horns, left_wing, right_wing, fire, scales, tail })
  (egg, Model { map, column: start % 7, row: start / 7, parts })
}

fn expect_entry_fits(entry: Str, dusk: Model, dawn: Model) {
  (bed, is_warm) = (dusk.symbol_at(:bottom), dusk.heat_at(:bottom) > 0)
  expect entry.contains("over a vent") == (bed is '1'..='3')
  expect entry.contains("over a geyser") == (bed is 'o' | 'e' and is_warm)
  expect entry.contains("on a sleeping geyser") == (bed is 'o' | 'e' and not is_warm)
  expect entry.contains("on cold stone") == (bed is '.' | 'E')
  expect entry.contains("beside the lava") == Slot.all.any(slot => dusk.symbol_at(slot) == '~')
  for part in dawn.parts {
    (noun, heat) = (part.organ.noun, part.heats[dusk.day - 1])
    expect entry.starts_with("I slept with my {noun} ") == (part.slot == :bottom)
    expect entry.contains("{noun} took") == (heat > 0)
    expect entry.contains("{noun} took {heat} heat") == (heat > 0)
  }
}

fn nights_of(contacts: [Contact]) -> Text {
  var text = if contacts.size == 1 { "night " } else { "nights " }
  for i, contact in contacts {
    if i > 0 {
      text += if i == contacts.size - 1 { " and " } else { ", " }
    }

    text += "{contact.night}"
  }

  text
}

// All that the diary should say of an organ, once it has said where the organ formed.
fn Part.account(self) -> Text {
  growing = @contacts.filter(contact => @days.first <= contact.night <= @days.last)
  var shares = List<Text>()
  for (source, symbols) in [("a vent", "123"), ("a geyser", "oe"), ("the lava", "~")] {
    share = growing.filter(contact => contact.heat > 0 and symbols.has(contact.symbol))
    if share.is_empty() { continue }
    shares.push("{share.sum(contact => contact.heat)} heat from {source} on {nights_of(share)}")
  }

  var text = "on days {@days.first} to {@days.last}, and got "
  text += if shares.is_empty() { "no heat at all." } else { "{shares.join(", and ")}." }

  slept = growing.filter(contact => contact.heat == 0 and contact.symbol is 'o' | 'e')
  early = @contacts.filter(contact => contact.heat > 0 and contact.night < @days.first)
  late = @contacts.filter(contact => contact.heat > 0 and contact.night > @days.last)
  if not slept.is_empty() { text += " The geyser slept on {nights_of(slept)}." }
  if not early.is_empty() { text += " The heat on {nights_of(early)} came too early." }
  if not late.is_empty() { text += " The heat on {nights_of(late)} came too late." }
  text
}

pub fn egg_in_random_cave(seed: u32) -> Egg { random_start(seed).0 }

test "an egg, its calendar and its diary agree with a plain model" (
  cave_seed: u32,
  play_seed: u32,
) {
  var (egg, model) = random_start(cave_seed)
  var dice = random.new(play_seed)
  for day in 1..=10 {
    for _ in 0..dice.below(12) {
      direction = Direction.all[dice.below(4)]
      rolled = egg.rolled(direction)
      expect (rolled is not none) == model.roll(direction)
      egg = rolled else continue
      expect egg.place == Place { column: model.column, row: model.row }
      expect egg.rolls_left() == 4 - model.trail.size
    }

    (evening, dusk) = (copy egg, copy model)
    egg.rest()
    model.rest()
    for part in model.parts {
      expect evening.intake_on(part.organ, day) == part.heats[day - 1]
    }

    expect_entry_fits(diary.entry(egg, day), dusk, model)
  }

  expect egg.is_ready()
  for part in model.parts {
    expect List.filled_by(10, i => Int(egg.intake_on(part.organ, i + 1))) == part.heats
    expect Body.inside(egg).heat.of(part.organ) == part.heats.sum()

    subject = if part.organ is :horns | :scales { "They" } else { "It" }
    expect diary.explanation(egg, part.organ)
      == "{subject} formed at the egg's {part.organ.side.label} {part.account()}"
  }
}

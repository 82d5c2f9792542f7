// The hatchling's diary, in which it explains its body from the nights that it had in the egg.
import ./body { Body, Build, adjective }
import ./cave { Night, Tile }
import ./egg { Egg }
import ./handling
import ./organs { Days, Organ, heat_on_side_during }
import ./pose { Direction, Side }
import ./wording { listed }

// An account gives the sources in this order.
table Source | label: Str {
  vent       | "a vent"
  geyser     | "a geyser"
  lava       | "the lava"
}

// One night's heat on one side.
type Warming { night: Int, heat: Int, source: Source }

// Whether a side lay on a vent or a geyser, or faced lava, going by the cave's own map.
spec fn touched(source: Source, egg: Egg, night: Night, side: Side) -> Bool {
  is_underneath = side == night.pose.up.opposite()
  match source {
    :vent => is_underneath and egg.cave.at(night.place) is :vent(_)
    :geyser => is_underneath and egg.cave.at(night.place) is :geyser(_)
    :lava => any way: Direction {
      side == night.pose.facing(way) and egg.cave.at(night.place.next(way)) == :lava
    }
  }
}

spec fn really_happened(warming: Warming, egg: Egg, side: Side) -> Bool {
  night = egg.nights.get(warming.night - 1) else return false
  warming.heat == night.heat_on(side)
    and warming.heat > 0
    and touched(warming.source, egg, night, side)
}

spec fn lay_on_sleeping_geyser(number: Int, egg: Egg, side: Side) -> Bool {
  night = egg.nights.get(number - 1) else return false
  touched(:geyser, egg, night, side) and night.heat_on(side) == 0
}

spec fn heat_during(days: Days, all: [Warming]) -> Int {
  all.filter(warming => days.has(warming.night)).sum(warming => warming.heat)
}

fn warmings(egg: Egg, organ: Organ) -> List<Warming> {
  spec days = egg.calendar.of(organ)

  claim every warming: Warming {
    result.has(warming) == really_happened(warming, egg, organ.side)
  }

  claim heat_during(days, result) == heat_on_side_during(organ.side, days, egg.nights)

  var found = List<Warming>()
  for i, night in egg.nights {
    invariant every warming: Warming {
      found.has(warming) == (warming.night <= i and really_happened(warming, egg, organ.side))
    }

    invariant heat_during(days, found) == heat_on_side_during(organ.side, days, egg.nights[..i])

    heat = night.heat_on(organ.side)
    below: Source = if egg.cave.at(night.place) is :geyser(_) { :geyser } else { :vent }
    source: Source = if night.pose.down() == organ.side { below } else { :lava }
    if heat > 0 { found.push(Warming { night: i + 1, heat, source }) }
  }

  found
}

fn nights_on_sleeping_geyser(egg: Egg, side: Side) -> List<Int> {
  var found = List<Int>()
  for i, night in egg.nights {
    invariant every number: Int {
      found.has(number) == (number <= i and lay_on_sleeping_geyser(number, egg, side))
    }

    if night.pose.down() == side and egg.cave.at(night.place).sleeps_on(i + 1) { found.push(i + 1) }
  }

  found
}

// The nights that warmed an organ's side before, during and after its growth days, and the growth
// nights that it lost on a sleeping geyser.
type Account { early: List<Warming>, taken: List<Warming>, late: List<Warming>, slept: List<Int> }

fn account(egg: Egg, organ: Organ) -> Account {
  spec first = egg.calendar.of(organ).first
  spec last = egg.calendar.of(organ).last

  // Nothing is made up or left out, and each night is told under the right heading.
  claim every warming: Warming {
    happened = really_happened(warming, egg, organ.side)
    result.early.has(warming) == (happened and warming.night < first)
      and result.taken.has(warming) == (happened and first <= warming.night <= last)
      and result.late.has(warming) == (happened and warming.night > last)
  }

  // Every growth night that was lost on a sleeping geyser is told, and no other night is blamed.
  claim every number: Int {
    result.slept.has(number)
      == (first <= number <= last and lay_on_sleeping_geyser(number, egg, organ.side))
  }

  // The diary's figures never disagree with the body that they explain.
  claim result.taken.sum(warming => warming.heat) == egg.heat(organ)

  days = egg.calendar.of(organ)
  all = warmings(egg, organ)
  Account {
    early: all.filter(warming => warming.night < days.first),
    taken: all.filter(warming => days.has(warming.night)),
    late: all.filter(warming => warming.night > days.last),
    slept: nights_on_sleeping_geyser(egg, organ.side).filter(number => days.has(number)),
  }
}

fn on_nights(numbers: [Int]) -> Text {
  noun = if numbers.size == 1 { "night" } else { "nights" }
  "on {noun} {listed(numbers.map(number => "{number}"))}"
}

fn when_given(heats: [Warming]) -> Text { on_nights(heats.map(warming => warming.night)) }

fn sources(taken: [Warming]) -> Text {
  var parts = List<Text>()
  for source in Source.all {
    share = taken.filter(warming => warming.source == source)
    heat = share.sum(warming => warming.heat)
    if heat > 0 {
      parts.push("{heat} heat from {source.label} {when_given(share)}")
    }
  }

  if parts.is_empty() { "no heat at all" } else { parts.join(", and ") }
}

pub fn verdict(body: Body, organ: Organ) -> Text {
  verb = if organ.is_plural { "are" } else { "is" }
  "My {organ.noun} {verb} {adjective(organ, body.grade(organ))}."
}

// Why an organ turned out as it did, and what heat was wasted on its side.
pub fn explanation(egg: Egg, organ: Organ) -> Text {
  days = egg.calendar.of(organ)
  Account { early, taken, late, slept } = account(egg, organ)

  subject = if organ.is_plural { "They" } else { "It" }
  var text = "{subject} formed at the egg's {organ.side.label} on days {days.first} to {days.last}"
  text += ", and got {sources(taken)}."
  if not slept.is_empty() { text += " The geyser slept {on_nights(slept)}." }
  if not early.is_empty() { text += " The heat {when_given(early)} came too early." }
  if not late.is_empty() { text += " The heat {when_given(late)} came too late." }
  text
}

// What happened on a night that has passed.
pub fn entry(egg: Egg, number: Int) -> Text {
  night = egg.nights[number - 1]
  grown = Organ.all.filter_map(organ => growth(organ, egg.calendar.of(organ), number, night))
  outcome = if grown.is_empty() { "Nothing grew." } else { "My {grown.join(", and my ")}." }
  bed = bed_on(egg.cave.at(night.place), number)
  beside = if night.lava.is_empty() { "" } else { ", beside the lava" }
  "I slept with my {Organ.on(night.pose.down()).noun} {bed}{beside}. {outcome}"
}

fn bed_on(tile: Tile, number: Int) -> Str {
  match tile {
    :vent(_) => "over a vent"
    :geyser(_) => if tile.sleeps_on(number) { "on a sleeping geyser" } else { "over a geyser" }
    :floor | :rock | :lava => "on cold stone"
  }
}

fn growth(organ: Organ, days: Days, number: Int, night: Night) -> Text? {
  heat = organ.intake(days, number, night)
  if heat > 0 { "{organ.noun} took {heat} heat" } else { none }
}

pub table decision(build: Build) -> Str {
  :wingless     => "I looked for my wings, and found two buttons. Never mind. I have excellent feet, so I'll walk."
  :one_winged   => "I have one little wing and one rumor of a wing. The ground is nearer anyway, so I'll walk."
  :lopsided     => "One wing is far bigger than the other. I flapped once and spun like a top, so I'll walk."
  :uneven       => "My wings don't quite match, and flapping sends me sideways. If I hold them still, I can glide."
  :short_winged => "My wings match, but they're too small to lift me. They can slow a fall, so I'll glide."
  :rudderless   => "I have fine wings, and no tail to steer them by. I'll glide, in very straight lines."
  :top_heavy    => "My wings could lift me, but not me and these horns. I'll glide, and look splendid."
  :airworthy    => "My wings match, they can lift me, and I have a tail to steer by. Of course I'll fly!"
}

const name_starts: List<Text> = [
  "Cin", "Bram", "Sol", "Pum", "Tuf", "Ig", "Mag", "Ob", "Fen", "Scor", "Ash",
]

const name_ends: List<Text> = ["der", "wick", "ble", "ra", "kin", "let", "nis"]

// The same handling always gives the same name, so a friend who follows a link meets the same
// dragon.
pub fn name(egg: Egg) -> Text {
  var hash = 0
  for byte in handling.write(egg).bytes { hash = (hash * 31 + byte) % 100_003 }
  "{name_starts[hash % name_starts.size]}{name_ends[hash % name_ends.size]} the {epithet(Body.inside(egg))}"
}

fn epithet(body: Body) -> Str {
  if body.build() == :lopsided { return "Lopsided" }
  match Organ.all.first_where(organ => body.grade(organ) == :enormous) {
    some(:horns) => "Well-Horned"
    some(:left_wing | :right_wing) => "Wide"
    some(:fire) => "Scorching"
    some(:scales) => "Golden"
    some(:tail) => "Long"
    none => match body.gait() {
      :fly => "Swift"
      :glide => "Drifting"
      :walk => "Sure-Footed"
    }
  }
}

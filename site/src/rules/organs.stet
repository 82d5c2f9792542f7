// The dragon's organs: where each one forms, when it forms, and what heat makes of it.
import ./cave { Heat, Night }
import ./pose { Side }

pub table Organ | side: Side | title: Str   | noun: Str    | is_plural: Bool {
  horns         | :tip       | "Horns"      | "horns"      | true
  left_wing     | :left      | "Left wing"  | "left wing"  | false
  right_wing    | :right     | "Right wing" | "right wing" | false
  fire          | :front     | "Fire gland" | "fire gland" | false
  scales        | :back      | "Scales"     | "scales"     | true
  tail          | :base      | "Tail"       | "tail"       | false
}

pub fn Organ.on(side: Side) -> Organ {
  claim result.side == side

  match side {
    :tip => :horns
    :left => :left_wing
    :right => :right_wing
    :front => :fire
    :back => :scales
    :base => :tail
  }
}

// An organ's growth days. Days count from 1, and each one ends with the night of the same number.
pub data Days { first: Int, last: Int }

pub fn Days.has(self, day: Int) -> Bool { @first <= day <= @last }

pub data ByOrgan<T> { horns: T, left_wing: T, right_wing: T, fire: T, scales: T, tail: T }

pub fn by_organ<T>(value_for: fn(Organ) -> T) -> ByOrgan<T> {
  ByOrgan {
    horns: value_for(:horns),
    left_wing: value_for(:left_wing),
    right_wing: value_for(:right_wing),
    fire: value_for(:fire),
    scales: value_for(:scales),
    tail: value_for(:tail),
  }
}

pub fn ByOrgan.of<T: Copy>(self, organ: Organ) -> T {
  match organ {
    :horns => @horns
    :left_wing => @left_wing
    :right_wing => @right_wing
    :fire => @fire
    :scales => @scales
    :tail => @tail
  }
}

pub type Calendar = ByOrgan<Days>

// The heat that an organ takes in on one night.
pub fn Organ.intake(self, days: Days, day: Int, night: Night) -> Heat {
  claim result == if days.first <= day <= days.last { night.heat_on(@side) } else { 0 }

  if days.has(day) { night.heat_on(@side) } else { 0 }
}

// What the rule says that an organ is made of.
pub spec fn heat_on_side_during(side: Side, days: Days, nights: [Night]) -> Int {
  claim 0 <= result <= 3 * nights.size

  last = nights.last() else return 0
  earlier = heat_on_side_during(side, days, nights[..nights.size - 1])
  if days.first <= nights.size <= days.last { earlier + last.heat_on(side) } else { earlier }
}

pub fn Organ.total_intake(self, days: Days, nights: [Night]) -> Int {
  claim result == heat_on_side_during(@side, days, nights)

  var total = 0
  for i, night in nights { total += @intake(days, i + 1, night) }

  total
}

// If two eggs had the same heat on an organ's side during its days, they have the same organ,
// whatever happened on other sides and other days.
pub proof fn nothing_else_matters(organ: Organ, days: Days, one: [Night], other: [Night]) {
  require one.size == other.size
  require every i in 0..one.size {
    if days.first <= i + 1 <= days.last {
      one[i].heat_on(organ.side) == other[i].heat_on(organ.side)
    }
  }

  claim organ.total_intake(days, one) == organ.total_intake(days, other)

  if one.size > 0 {
    nothing_else_matters(organ, days, one[..one.size - 1], other[..one.size - 1])
  }
}

pub table Grade | least_heat: Int {
  tiny          | 0
  small         | 1
  full          | 4
  enormous      | 7
}

pub table grade_for(heat: Int) -> Grade {
  ..=0  => :tiny
  1..=3 => :small
  4..=6 => :full
  else  => :enormous
}

pub data HeatRange { least: Int, most: Int? }

pub fn HeatRange.has(self, heat: Int) -> Bool { @least <= heat <= (@most else heat) }

pub fn HeatRange.label(self) -> Text {
  most = @most else return "{@least}+"
  if most == @least { "{most}" } else { "{@least}–{most}" }
}

pub fn Grade.heat_range(self) -> HeatRange {
  claim every heat: Size { result.has(heat) == (grade_for(heat) == self) }

  next = Grade.all.get(Int(self) + 1)
  HeatRange { least: @least_heat, most: next.map(grade => grade.least_heat - 1) }
}

// The six nests. Each has its own cave, its own calendar, and three things that the mother hopes
// for.
import ./body { Body, Gait, adjective }
import ./cave { Cave }
import ./egg { Egg }
import ./organs { Calendar, Days, Grade, Organ }

pub type Wish = gait(Gait) | organ(Organ, Grade)

pub fn Wish.is_granted(self, body: Body) -> Bool {
  // More isn't better: a flyer is no glider, and too much heat misses a wish as too little does.
  claim if self is :gait(gait) { result == (body.gait() == gait) }
  claim if self is :organ(organ, grade) and body.heat.of(organ) >= 0 {
    result == grade.heat_range().has(body.heat.of(organ))
  }

  match self {
    :gait(gait) => body.gait() == gait
    :organ(organ, grade) => body.grade(organ) == grade
  }
}

pub fn Wish.label(self) -> Text {
  match self {
    :gait(gait) => "a dragon that {gait.verb}"
    :organ(organ, grade) => {
      article = if organ.is_plural { "" } else if grade == :enormous { "an " } else { "a " }
      "{article}{adjective(organ, grade)} {organ.noun}"
    }
  }
}

pub table Nest | title: Str      | advice: Str {
  hollow       | "Warm Hollow"   | "Two nights on a good vent make an organ full-grown."
  ledge        | "Crooked Ledge" | "Roll in a small circle to come home with another side down."
  pools        | "Ember Pools"   | "Lava warms any side that faces it, even one you'd keep cold."
  narrows      | "The Narrows"   | "A vent between two lava flows warms three sides."
  geysers      | "Geyser Field"  | "A geyser blows on every other night, so keep moving."
  caldera      | "The Caldera"   | "There's hardly a spark to spare. Use vents and lava together."
}

// The rows run from north to south.
table map_of(nest: Nest) -> Str {
  :hollow  => "#..2..#  .3...2.  ..E3...  .2...3~  #..1.~~"
  :ledge   => "##.1..#  E..#.3.  .2.#...  ...2.1.  ~~...##"
  :pools   => "~..~.3~  .2...~.  ~.~E...  .3..~2.  ~.~...~"
  :narrows => "#.~~~.#  E..2..1  ..~~~..  2...#.3  #.1...#"
  :geysers => "#.o..e#  .e..#..  ..#E.o.  o...e.~  #.e..o~"
  :caldera => "#.3~..#  E.~~3..  ..3~~.e  .o..3..  #..~..#"
}

// The first and last days of the horns, left wing, right wing, fire gland, scales and tail.
table days_of(nest: Nest) -> List<(Int, Int)> {
  :hollow  => [(7, 9), (1, 3), (3, 5), (8, 10), (4, 8), (5, 7)]
  :ledge   => [(6, 8), (2, 5), (3, 5), (1, 3), (5, 7), (8, 10)]
  :pools   => [(2, 4), (4, 7), (5, 8), (8, 10), (1, 10), (1, 3)]
  :narrows => [(5, 7), (1, 5), (2, 5), (2, 6), (7, 10), (6, 8)]
  :geysers => [(1, 3), (3, 6), (4, 7), (8, 10), (1, 4), (6, 9)]
  :caldera => [(7, 10), (1, 5), (2, 6), (6, 10), (3, 7), (4, 8)]
}

pub fn Nest.wishes(self) -> List<Wish> {
  match self {
    :hollow => [:gait(:fly), :organ(:tail, :full), :organ(:fire, :full)]
    :ledge => [:organ(:left_wing, :enormous), :organ(:scales, :full), :organ(:tail, :enormous)]
    :pools => [:gait(:fly), :organ(:scales, :tiny), :organ(:fire, :full)]
    :narrows => [:gait(:fly), :organ(:fire, :enormous), :organ(:scales, :enormous)]
    :geysers => [:gait(:glide), :organ(:horns, :enormous), :organ(:fire, :enormous)]
    :caldera => [:gait(:fly), :organ(:horns, :enormous), :organ(:fire, :enormous)]
  }
}

pub fn Nest.wishes_granted(self, body: Body) -> Int {
  @wishes().count(wish => wish.is_granted(body))
}

pub fn Nest.new_egg(self) -> Egg {
  days = days_of(self).map(((first, last)) => Days { first, last })
  [horns, left_wing, right_wing, fire, scales, tail] = days else { panic("there are six organs") }
  Egg(Cave(map_of(self)), Calendar { horns, left_wing, right_wing, fire, scales, tail })
}

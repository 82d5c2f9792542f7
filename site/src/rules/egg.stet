// An egg in a cave, through the ten days until it hatches. Each day it's rolled a little way, and
// then it rests for the night.
import ./cave { Cave, Heat, Night, Place }
import ./organs { Calendar, Organ, heat_on_side_during }
import ./pose { Direction, Pose }

pub const days_to_hatch = 10
pub const rolls_a_day = 4

pub type Refusal = rock | lava | out_of_rolls | ready_to_hatch

pub type Egg {
  pub readonly cave: Cave,
  pub readonly calendar: Calendar,
  pub readonly place: Place,
  pub readonly pose: Pose = Pose(),
  // The way that the egg has come today, and the ways that it came on earlier days.
  pub readonly trail: List<Direction> = [],
  pub readonly earlier_trails: List<List<Direction>> = [],
  pub readonly nights: List<Night> = [],
}
  claim @cave.at(@place) != :lava and @cave.at(@place) != :rock
  // The claims in this file spell out their numbers, so that a slip in a constant breaks them.
  claim @trail.size <= 4
  claim @nights.size <= 10 and @earlier_trails.size == @nights.size
  // A trail never doubles back, since going back shortens it instead.
  claim every i in 1..@trail.size { @trail[i] != @trail[i - 1].opposite() }
  // Each night's heat came from the tiles where the egg lay, so the map tells its source.
  claim every i, night in @nights { night.from_below == @cave.at(night.place).heat(i + 1) }
  claim every night in @nights {
    @cave.at(night.place).is_open() and every way: Direction {
      night.lava.has(way) == (@cave.at(night.place.next(way)) == :lava)
    }
  }

pub fn Egg.new(cave: Cave, calendar: Calendar) -> Egg {
  claim result.cave == cave and result.calendar == calendar and result.place == cave.start
  claim result.trail.is_empty() and result.nights.is_empty()

  Egg { cave, calendar, place: cave.start }
}

pub fn Egg.day(self) -> Int { @nights.size + 1 }

pub fn Egg.is_untouched(self) -> Bool { @nights.is_empty() and @trail.is_empty() }

pub fn Egg.is_ready(self) -> Bool {
  claim result == (@nights.size == 10)

  @nights.size == days_to_hatch
}

pub fn Egg.rolls_left(self) -> Int {
  if @is_ready() { 0 } else { rolls_a_day - @trail.size }
}

pub fn Egg.is_forming(self, organ: Organ) -> Bool {
  claim result == (@calendar.of(organ).first <= @nights.size + 1 <= @calendar.of(organ).last)

  @calendar.of(organ).has(@day())
}

pub fn Egg.is_way_back(self, direction: Direction) -> Bool { @trail.last() == direction.opposite() }

// What keeps the egg from a place, however many rolls it has left.
pub fn Egg.obstacle_at(self, place: Place) -> Refusal? {
  if @is_ready() { return :ready_to_hatch }
  match @cave.at(place) {
    :rock => :rock
    :lava => :lava
    else => none
  }
}

pub fn Egg.refusal(self, direction: Direction) -> Refusal? {
  spec ahead = @cave.at(@place.next(direction))
  spec has_a_roll = @trail.size < 4 or @trail.last() == direction.opposite()

  claim (result is none) == (@nights.size < 10 and ahead != :rock and ahead != :lava and has_a_roll)

  // The reason that the player is given is a true one.
  claim match result {
    some(:ready_to_hatch) => @nights.size == 10
    some(:rock) => ahead == :rock
    some(:lava) => ahead == :lava
    some(:out_of_rolls) => not has_a_roll
    none => true
  }

  if @obstacle_at(@place.next(direction)) is some(obstacle) { return obstacle }
  if @rolls_left() > 0 or @is_way_back(direction) { none } else { :out_of_rolls }
}

// Rolling back along today's trail gives the roll back, so that trying a route costs nothing.
pub fn Egg.roll(edit self, direction: Direction) {
  claim succeeds == ((old self).refusal(direction) is none)
  claim if fails { identical(self, old self) }
  claim if succeeds { @pose == (old @pose).rolled(direction) }
  claim if succeeds { @place == (old @place).next(direction) }

  // A roll is spent, unless it goes back over the latest one, which is then returned.
  claim if succeeds {
    if (old @trail).last() == direction.opposite() {
      @trail + [direction.opposite()] == old @trail
    } else {
      @trail == old @trail + [direction]
    }
  }

  // Nothing else changes, so passing over a vent warms nothing.
  claim @cave == old @cave and @calendar == old @calendar
  claim @nights == old @nights and @earlier_trails == old @earlier_trails

  if @refusal(direction) is some(refusal) { fail refusal }
  if @is_way_back(direction) { _ = @trail.pop() } else { @trail.push(direction) }
  @place = @place.next(direction)
  @pose = @pose.rolled(direction)
}

pub fn Egg.rolled(self, direction: Direction) -> Egg? {
  var egg = copy self
  egg.roll(direction) catch _ { return none }
  egg
}

// The night that the egg will have if it's left where it is.
pub fn Egg.tonight(self) -> Night {
  claim result.place == @place and result.pose == @pose
  claim result.heat_on(@pose.down()) == @cave.at(@place).heat(@nights.size + 1)
  claim result.heat_on(@pose.up) == 0
  claim every way: Direction {
    result.heat_on(@pose.facing(way)) == if @cave.at(@place.next(way)) == :lava { 1 } else { 0 }
  }

  @cave.night(@day(), @place, @pose)
}

pub fn Egg.intake_tonight(self, organ: Organ) -> Heat {
  claim result == if @is_forming(organ) { @tonight().heat_on(organ.side) } else { 0 }

  organ.intake(@calendar.of(organ), @day(), @tonight())
}

// An organ's intake on a past night, or what tonight's would be. Later nights have none yet.
pub fn Egg.intake_on(self, organ: Organ, day: Int) -> Heat {
  if day == @day() { return @intake_tonight(organ) }
  night = @nights.get(day - 1) else return 0
  organ.intake(@calendar.of(organ), day, night)
}

// All the heat that has gone into an organ so far.
pub fn Egg.heat(self, organ: Organ) -> Int {
  claim result == heat_on_side_during(organ.side, @calendar.of(organ), @nights)

  organ.total_intake(@calendar.of(organ), @nights)
}

pub fn Egg.rest(edit self) {
  claim fails == (old self).is_ready()
  claim if fails { identical(self, old self) }
  claim @place == old @place and @pose == old @pose
  claim @cave == old @cave and @calendar == old @calendar

  // The past is only added to, and the new day has all its rolls.
  claim if succeeds { @nights == old @nights + [(old self).tonight()] }
  claim if succeeds {
    @earlier_trails == old @earlier_trails + [old @trail] and @trail.is_empty()
  }

  // Each organ gets just what was forecast.
  claim if succeeds {
    every organ: Organ {
      @heat(organ) == (old self).heat(organ) + (old self).intake_tonight(organ)
    }
  }

  // An organ that's finished can't be spoiled, and one that hasn't begun can't be hurried.
  claim every organ: Organ {
    (old self).is_forming(organ) or @heat(organ) == (old self).heat(organ)
  }

  if @is_ready() { fail Refusal.ready_to_hatch }
  @nights.push(@tonight())
  @earlier_trails.push(replace(edit @trail, []))
}

pub fn Egg.rested(self) -> Egg? {
  var egg = copy self
  egg.rest() catch _ { return none }
  egg
}

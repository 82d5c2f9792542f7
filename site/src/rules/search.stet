// The search for a way of playing on that grants some wishes, all in one dragon.
import ./body { Body }
import ./cave { Cave, Place }
import ./egg { Egg, days_to_hatch, rolls_a_day }
import ./nests { Wish }
import ./organs { ByOrgan, Calendar, Grade, Organ, by_organ }
import ./pose { Direction, Pose }
import ./reach { can_grant }

part search_proofs

type Nights = Int where 0 <= it <= days_to_hatch
type Rolls = Int where 0 <= it <= rolls_a_day

// All of an egg that bears on its future. Many handlings lead to the same position, so the search
// has far fewer of these to try. Here no roll is ever returned.
type Position { nights: Nights, rolls_left: Rolls, place: Place, pose: Pose, heat: ByOrgan<Int> }
  claim 0 <= @place.column < 7 and 0 <= @place.row < 5
  claim every organ: Organ { 0 <= @heat.of(organ) <= 7 }

data Quest { cave: Cave, calendar: Calendar, wishes: List<Wish> }

// The heat beyond which an organ makes no more difference to a wish.
table telling_heat(wish: Wish, organ: Organ) -> Int {
  :gait(_)       | :tail            => 1
  :gait(_)       | :fire or :scales => 0
  :gait(_)       | _                => 7
  :organ(one, _) | _                => if one == organ { 7 } else { 0 }
}

fn Quest.cap(self, organ: Organ) -> Int {
  claim 0 <= result <= 7
  claim every wish in @wishes { telling_heat(wish, organ) <= result }

  var cap = 0
  for wish in @wishes { cap = max(cap, telling_heat(wish, organ)) }
  cap
}

fn Quest.capped(self, organ: Organ, heat: Int) -> Int { min(heat, @cap(organ)) }

fn Quest.position_of(self, egg: Egg) -> Position {
  Position {
    nights: egg.nights.size,
    rolls_left: rolls_a_day - egg.trail.size,
    place: egg.place,
    pose: egg.pose,
    heat: by_organ(organ => @capped(organ, egg.heat(organ))),
  }
}

fn Quest.rested(self, at: Position) -> Position {
  require at.nights < days_to_hatch

  day = at.nights + 1
  night = @cave.night(day, at.place, at.pose)
  heat = by_organ(organ => {
    @capped(organ, at.heat.of(organ) + organ.intake(@calendar.of(organ), day, night))
  })

  Position { ..at, nights: day, rolls_left: rolls_a_day, heat }
}

fn Quest.rolled(self, at: Position, way: Direction) -> Position? {
  place = at.place.next(way)
  if at.rolls_left == 0 or not @cave.at(place).is_open() { return none }
  Position { ..at, rolls_left: at.rolls_left - 1, place, pose: at.pose.rolled(way) }
}

// What an organ would come to, with 3 heat on each of its growth days that's left.
fn Quest.most_heat(self, at: Position, organ: Organ) -> Int {
  days = @calendar.of(organ)
  (first, last) = (max(days.first, at.nights + 1), min(days.last, days_to_hatch))
  at.heat.of(organ) + if first <= last { 3 * (last - first + 1) } else { 0 }
}

// Whether a wish is lost on the figures alone, wherever the vents are. This only saves time.
fn Quest.rules_out(self, at: Position, wish: Wish) -> Bool {
  match wish {
    :organ(organ, grade) => {
      range = grade.heat_range()
      @most_heat(at, organ) < range.least or (range.most is some(most) and at.heat.of(organ) > most)
    }
    :gait(:fly) => {
      needs_enormous_wings = max(max(at.heat.left_wing, at.heat.right_wing), at.heat.horns) >= 7
        or @wishes.has(:organ(:horns, :enormous))
      weaker = min(@most_heat(at, :left_wing), @most_heat(at, :right_wing))
      @most_heat(at, :tail) < 1 or weaker < if needs_enormous_wings { 7 } else { 4 }
    }
    :gait(:glide) => min(@most_heat(at, :left_wing), @most_heat(at, :right_wing)) < 1
    :gait(:walk) => false
  }
}

fn Quest.search(self, at: Position, edit dead_ends: Set<Position>) -> Bool {
  proved require every end in dead_ends { not is_winnable(self, end) }
  claim every end in dead_ends { not is_winnable(self, end) }
  claim result == is_winnable(self, at)

  if at.nights == days_to_hatch {
    return @wishes.all(wish => wish.is_granted(Body { heat: at.heat }))
  }

  if at.rolls_left == rolls_a_day and @wishes.any(wish => @rules_out(at, wish)) {
    prove every wish in @wishes {
      if @rules_out(at, wish) { not is_winnable(self, at) }
    } by {
      ruled_out_is_lost(self, at, wish)
    }

    return false
  }

  if dead_ends.has(at) { return false }
  if @search(@rested(at), edit dead_ends) { return true }
  for way in Direction.all {
    if @rolled(at, way) is some(next) and @search(next, edit dead_ends) { return true }
  }

  dead_ends.add(at)
  false
}

// For each of some eggs from one nest, whether it can still hatch a dragon that grants all these
// wishes. They're taken together, since what's learned about one saves work on the next.
pub fn which_can_grant(wishes: [Wish], eggs: [Egg]) -> List<Bool> {
  proved require every egg in eggs {
    egg.trail.is_empty() and egg.cave == eggs[0].cave and egg.calendar == eggs[0].calendar
  }

  claim result.size == eggs.size
  claim every i, egg in eggs { result[i] == can_grant(egg, wishes) }

  first = eggs.first() else return []
  quest = Quest { cave: first.cave, calendar: first.calendar, wishes }
  var dead_ends = Set<Position>(), answers = List<Bool>()
  for egg in eggs {
    proof winnable_is_within_reach(quest, egg)
    answers.push(quest.search(quest.position_of(egg), edit dead_ends))
  }

  answers
}

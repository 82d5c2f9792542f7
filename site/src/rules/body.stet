// The body that an egg's handling made, and how the hatchling chooses to get about in it.
import ./egg { Egg }
import ./organs { ByOrgan, Grade, Organ, grade_for }

pub data Body { heat: ByOrgan<Int> }

pub fn Body.inside(egg: Egg) -> Body {
  claim every organ: Organ { result.heat.of(organ) == egg.heat(organ) }

  Body {
    heat: ByOrgan {
      horns: egg.heat(:horns),
      left_wing: egg.heat(:left_wing),
      right_wing: egg.heat(:right_wing),
      fire: egg.heat(:fire),
      scales: egg.heat(:scales),
      tail: egg.heat(:tail),
    },
  }
}

pub fn Body.grade(self, organ: Organ) -> Grade {
  claim match result {
    :tiny => @heat.of(organ) <= 0
    :small => 1 <= @heat.of(organ) <= 3
    :full => 4 <= @heat.of(organ) <= 6
    :enormous => @heat.of(organ) >= 7
  }

  grade_for(@heat.of(organ))
}

// Heat changes the color of the scales, and the size of everything else.
pub table adjective(organ: Organ, grade: Grade) -> Str {
  :scales | :tiny     => "white"
  :scales | :small    => "green"
  :scales | :full     => "red"
  :scales | :enormous => "gold"
  _       | :tiny     => "tiny"
  _       | :small    => "small"
  _       | :full     => "full-grown"
  _       | :enormous => "enormous"
}

pub table Gait | verb: Str {
  fly          | "flies"
  glide        | "glides"
  walk         | "walks"
}

// What the hatchling finds when it tries its body out.
pub table Build | gait: Gait {
  wingless      | :walk
  one_winged    | :walk
  lopsided      | :walk
  uneven        | :glide
  short_winged  | :glide
  rudderless    | :glide
  top_heavy     | :glide
  airworthy     | :fly
}

pub fn Body.build(self) -> Build {
  spec weaker = min(@heat.left_wing, @heat.right_wing)
  spec stronger = max(@heat.left_wing, @heat.right_wing)

  // The hatchling never blames a fault that it hasn't got.
  claim match result {
    :wingless => stronger <= 0
    :one_winged => weaker <= 0 and 1 <= stronger <= 3
    :lopsided => (weaker <= 0 and stronger >= 4) or (weaker <= 3 and stronger >= 7)
    :uneven => weaker <= 3 < stronger or weaker <= 6 < stronger
    :short_winged => weaker >= 1 and stronger <= 3
    :rudderless => weaker >= 4 and @heat.tail <= 0
    :top_heavy => weaker >= 4 and @heat.horns >= 7
    :airworthy => weaker >= 4 and @heat.tail >= 1
  }

  (left, right) = (@grade(:left_wing), @grade(:right_wing))
  if left == :tiny and right == :tiny { return :wingless }
  if (Int(left) - Int(right)).abs() > 1 { return :lopsided }
  if left == :tiny or right == :tiny { return :one_winged }
  if left != right { return :uneven }
  if left == :small { return :short_winged }
  if @grade(:tail) == :tiny { return :rudderless }
  if left == :full and @grade(:horns) == :enormous { return :top_heavy }
  :airworthy
}

pub fn Body.gait(self) -> Gait {
  spec weaker = min(@heat.left_wing, @heat.right_wing)
  spec stronger = max(@heat.left_wing, @heat.right_wing)

  // Flying takes a tail and a matched pair of wings, which are enormous if the horns are.
  claim (result == :fly)
    == (@heat.tail >= 1 and (weaker >= 7 or (weaker >= 4 and stronger <= 6 and @heat.horns <= 6)))

  // It stays on the ground if a wing never grew, or one is enormous and the other is small.
  claim (result == :walk) == (weaker <= 0 or (weaker <= 3 and stronger >= 7))

  @build().gait
}

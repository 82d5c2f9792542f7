import ./cave { Place }
import ./pose { Pose }

// The egg lies on its back, and any lava is at its tip.
fn night(from_below: Heat, has_lava: Bool = false) -> Night {
  place = Place { column: 0, row: 0 }
  Night { place, pose: Pose(), from_below, lava: if has_lava { [:north] } else { [] } }
}

test "an organ takes the heat on its own side, from its first day to its last" {
  nights = [night(3, has_lava: true), night(1), night(2, has_lava: true), night(3)]
  totals = Organ.all.map(organ => organ.total_intake(Days { first: 2, last: 3 }, nights))
  expect totals == [1, 0, 0, 0, 3, 0]
}

test "each grade begins at the heat that the player is told" {
  grade = each(Grade.small, Grade.full, Grade.enormous)
  expect grade_for(grade.least_heat) == grade
  expect Int(grade_for(grade.least_heat - 1)) == Int(grade) - 1
}

import ../rules/organs { ByOrgan }

fn tail_size(tail: Int) -> F64 {
  heat = ByOrgan { tail, horns: 0, left_wing: 0, right_wing: 0, fire: 0, scales: 0 }
  size_of(Body { heat }, :tail)
}

test "more heat never draws a smaller organ, and each grade is plainly bigger than the last" {
  for heat in 1..=30 { expect tail_size(heat) >= tail_size(heat - 1) }
  for heat in [1, 4, 7] { expect tail_size(heat) > 1.4 * tail_size(heat - 1) }
}

import ../rules/nests { Nest }

test "an organ is shown forming on just its own days" {
  var egg = Nest.hollow.new_egg(), notes = List<Text>()
  for _ in 1..=6 {
    notes.push(progress(egg, :right_wing))
    egg.rest()
  }

  expect notes.join(", ")
    == "from day 3, from day 3, forming now, forming now, forming now, done: tiny"
}

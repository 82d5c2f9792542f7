import ../rules/nests { Nest }

test "the picture goes through each place and pose that the egg did" (
  nest: Nest,
  tries: List<Direction>,
) {
  var egg = nest.new_egg(), rolls = List<Direction>(), history: List<Egg> = [egg]
  for direction in tries {
    egg.roll(direction) catch _ { continue }
    rolls.push(direction)
    history.push(egg)
  }

  for i, direction in rolls {
    (from, to) = (center_of(history[i].place), center_of(history[i + 1].place))
    expect where_shown(egg, Lag { rolls: rolls[i..], share: 0.25 })
      == (from * 0.75 + to * 0.25, Tumble { pose: history[i].pose, direction, share: 0.25 })
  }

  expect where_shown(egg, Lag {}) == (center_of(egg.place), Tumble { pose: egg.pose })
}

import ./sample_eggs { egg_after }

test "the diary explains one enormous wing" {
  // The egg lies on its left side over a vent of 2, from the first night to the last.
  egg = egg_after(:ledge, "SE----------")
  expect name(egg).ends_with(" the Lopsided")
  expect verdict(Body.inside(egg), :left_wing) == "My left wing is enormous."
  expect explanation(egg, :left_wing)
    == "It formed at the egg's left side on days 2 to 5, and got 8 heat from a vent on nights 2, 3, 4 and 5."
      + " The heat on night 1 came too early. The heat on nights 6, 7, 8, 9 and 10 came too late."
  expect explanation(egg, :right_wing)
    == "It formed at the egg's right side on days 3 to 5, and got no heat at all."
}

test "the diary tells a vent's heat from the lava's" {
  // On night 1 the tip faces the lava to the north, and the right side lies on a vent of 2.
  egg = egg_after(:narrows, "EEE------")
  expect entry(egg, 1) == "I slept with my right wing over a vent, beside the lava. Nothing grew."
  expect entry(egg, 5).ends_with("My horns took 1 heat, and my right wing took 2 heat.")
  expect explanation(egg, :horns).contains("got 2 heat from the lava on nights 5 and 6.")
}

const flyer = "-E--NN--SEE---ES-WS-"

test "each night is told as it was, on stone or a vent, and with lava or without" {
  egg = egg_after(:hollow, flyer)
  expect List.filled_by(10, i => entry(egg, i + 1)) == [
    "I slept with my scales on cold stone. Nothing grew.",
    "I slept with my left wing over a vent. My left wing took 3 heat.",
    "I slept with my left wing over a vent. My left wing took 3 heat.",
    "I slept with my right wing over a vent. My right wing took 2 heat.",
    "I slept with my right wing over a vent. My right wing took 2 heat.",
    "I slept with my tail over a vent. My tail took 2 heat.",
    "I slept with my tail over a vent. My tail took 2 heat.",
    "I slept with my tail over a vent. Nothing grew.",
    "I slept with my left wing on cold stone, beside the lava. My fire gland took 1 heat.",
    "I slept with my fire gland over a vent, beside the lava. My fire gland took 3 heat.",
  ]
}

test "the weakest vent is still a vent, and a geyser is a geyser even when it sleeps" {
  expect entry(egg_after(:hollow, "SES--------"), 8)
    == "I slept with my fire gland over a vent. My fire gland took 1 heat."
  on_geyser = egg_after(:geysers, "EE--")
  expect entry(on_geyser, 1) == "I slept with my fire gland over a geyser. Nothing grew."
  expect entry(on_geyser, 2) == "I slept with my fire gland on a sleeping geyser. Nothing grew."
}

test "the diary explains horns that lost a night to a sleeping geyser" {
  egg = egg_after(:geysers, "SENE----------")
  expect entry(egg, 1) == "I slept with my horns over a geyser. My horns took 3 heat."
  expect entry(egg, 2) == "I slept with my horns on a sleeping geyser. Nothing grew."
  expect explanation(egg, :horns)
    == "They formed at the egg's tip on days 1 to 3, and got 6 heat from a geyser on nights 1 and 3."
      + " The geyser slept on night 2. The heat on nights 5, 7 and 9 came too late."
  expect Organ.all.filter(organ => explanation(egg, organ).contains("geyser")) == [:horns]
}

test "an organ's account gives a vent, a geyser and the lava in that order" {
  egg = egg_after(:caldera, "SEE-------WN-WSES--")
  expect egg.heat(:horns) == 7
  expect explanation(egg, :horns)
    == "They formed at the egg's tip on days 7 to 10, and got 3 heat from a vent on night 7,"
      + " and 3 heat from a geyser on night 9, and 1 heat from the lava on night 8."
      + " The geyser slept on night 10. The heat on nights 1, 2, 3, 4, 5 and 6 came too early."
  expect entry(egg, 8).contains("on cold stone, beside the lava")
}

test "an organ's account has each source of its heat" {
  egg = egg_after(:hollow, flyer)
  expect explanation(egg, :fire)
    == "It formed at the egg's front on days 8 to 10, and got 3 heat from a vent on night 10,"
      + " and 1 heat from the lava on night 9."
  expect explanation(egg, :horns)
    == "They formed at the egg's tip on days 7 to 9, and got no heat at all."
      + " The heat on night 10 came too late."
}

table reason_for(build: Build) -> Str {
  :wingless     => "found two buttons"
  :one_winged   => "one little wing"
  :lopsided     => "far bigger than the other"
  :uneven       => "don't quite match"
  :short_winged => "too small"
  :rudderless   => "no tail"
  :top_heavy    => "these horns"
  :airworthy    => "they can lift me"
}

test "the hatchling gives its own body's reason for its choice" {
  build = each(Build.all)
  expect decision(build).contains(reason_for(build))
}

test "the last words of the diary name the gait that the hatchling has" {
  build = each(Build.all)
  expect decision(build).contains(" {build.gait.name}")
}

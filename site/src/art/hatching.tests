import test_tabs { BrowserTab, wait }
import ../player { color_at, hex_at, open_page, picture }
import ./shapes { Point }

with test_tabs

// This finds a dragon with white scales, since nothing else above the ground is as pale.
fn has_feet_at(tab: BrowserTab, feet: Point) -> Bool {
  belly = color_at(tab, feet - at(0.0, 45.0))
  [belly.r, belly.g, belly.b].all(level => level > 210)
}

// Follows a hatchling from 2.5 seconds after its stretch, and looks for it again after each gap.
fn expect_course(tab: BrowserTab, gap: Duration, course: [Point]) {
  var last_seen = nest
  for i, feet in course {
    wait(if i == 0 { 7500ms } else { gap })
    expect has_feet_at(tab, feet) and not has_feet_at(tab, last_seen)
    last_seen = feet
  }
}

test "a flyer circles in the sky" {
  set_time_limit(120s)
  tab = open_page(address: "/?dragon=-E--NN--SEE---ES-WS-hollow")
  expect picture(tab).ends_with("a dragon that flies.")
  expect_course(tab, 2s, [at(660.0, 380.0), at(550.0, 340.0), at(355.0, 430.0)])
}

test "a glider climbs the high rock, sails across and lands" {
  set_time_limit(120s)
  tab = open_page(address: "/?dragon=--E-NN-------hollow")
  expect picture(tab).ends_with("a dragon that glides.")
  expect_course(tab, 2s, [at(150.0, 370.0), at(430.0, 430.0), at(667.0, 630.0)])
}

test "a walker paces to and fro on the ground" {
  set_time_limit(120s)
  tab = open_page(address: "/?dragon=----------hollow")
  expect picture(tab).ends_with("a dragon that walks.")
  expect_course(tab, 7s, [at(565.0, 630.0), at(390.0, 630.0)])
}

test "an enormous right wing is drawn on the dragon's own right" {
  set_time_limit(120s)
  tab = open_page(address: "/?dragon=NW----------hollow")
  expect tab.is_visible("My right wing is enormous.")
  wait(4s)
  expect hex_at(tab, at(320.0, 480.0)) == "9fcdf0" and color_at(tab, at(640.0, 480.0)).b < 180
}

test "a hatchling has its own scales, and its own gland's fire" {
  set_time_limit(120s)
  tab = open_page(address: "/?dragon=SEN-------ESE---hollow")
  expect tab.is_visible("My scales are gold.") and tab.is_visible("My fire gland is enormous.")
  wait(4s)
  expect hex_at(tab, at(535.0, 600.0)) == "f7bf3e"

  // Its first breath reaches the high rock.
  expect color_at(tab, at(150.0, 440.0)).r < 100
  wait(1s)
  expect color_at(tab, at(150.0, 440.0)).r > 200
}

test "for someone who asks for less motion, a flyer is still seen in the sky" {
  set_time_limit(120s)
  tab = open_page(address: "/?dragon=-E--NN--SEE---ES-WS-hollow")
  tab.set_reduced_motion(true)
  for _ in 0..2 {
    wait(1s)
    expect has_feet_at(tab, at(617.0, 321.0)) and not has_feet_at(tab, nest)
  }
}

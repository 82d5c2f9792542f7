// What the picture is in the middle of. A move takes effect at once, and the picture catches up, so
// an animation never has to be waited for.
import ./art/cave_scene { Lag }
import ./rules/pose { Direction }

const seconds_a_roll = 0.3
const seconds_a_night = 1.5
const seconds_to_first_breath = 4.2

pub var lag = Lag {}

// How far the latest night has got, from 0 at dusk to 1 at dawn.
pub var night = 1.0

// How long the scene has been showing.
pub var seconds = 0.0

// The time since the hatchling began to breathe fire.
pub var breath = 0.0

pub fn show_breath() { @breath = 0.0 }

pub fn show_roll(direction: Direction) { @lag.rolls.push(direction) }

pub fn show_night() { @night = 0.0 }

pub fn settle() {
  @lag = Lag {}
  @night = 1.0
}

pub fn start_scene() {
  settle()
  @seconds = 0.0
  @breath = -seconds_to_first_breath
}

pub fn advance(elapsed: F64) {
  @seconds += elapsed
  @breath += elapsed
  @night = min(@night + elapsed / seconds_a_night, 1.0)

  // The further behind the picture is, the faster it rolls.
  @lag.share += elapsed / seconds_a_roll * F64(@lag.rolls.size).sqrt()
  if @lag.share >= 1.0 { @lag = Lag { rolls: @lag.rolls[1..] } }
}

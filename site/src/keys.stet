// The keyboard's shortcuts.
import widgets/shortcuts { Command }
import ./foresight
import ./game
import ./rules/pose { Direction }

pub type Action = roll(Direction) | rest | hold | undo | ask

pub live commands: List<Command<Action>> = [
  Command { id: Action.roll(:north), label: "Roll north", keys: "up" },
  Command { id: Action.roll(:south), label: "Roll south", keys: "down" },
  Command { id: Action.roll(:west), label: "Roll west", keys: "left" },
  Command { id: Action.roll(:east), label: "Roll east", keys: "right" },
  Command { id: Action.rest, label: "Rest for the night", keys: "r" },
  Command { id: Action.hold, label: "Hold to the lava, or set down", keys: "h" },
  Command { id: Action.undo, label: "Undo", keys: "z" },
  Command { id: Action.ask, label: "Ask the mother", keys: "m" },
]

var listener = shortcuts.Listener()

pub fn press(event: KeyEvent) {
  if game.scene is :hatched(_) { return }
  chosen = @listener.press(event, @commands) else return

  // A key that's held a moment too long mustn't sleep the days away, or undo them all.
  if event.repeat { return }
  match chosen {
    :roll(direction) => game.roll(direction)
    :rest => game.rest()
    :hold => game.toggle_candling()
    :undo => game.undo()
    :ask => foresight.ask()
  }
}

# Reviews

## 2027-01-08, of 48bf3cc

One bug was found. A handling is written as in the ticket: N, E, S and W are rolls, and a dash is a
night. Everything here was seen in the built page, in Chromium, with mouse, key and touch events.

### Bug: a double press in a dialog also rolls the egg, even on Cancel

It happens wherever the button lies over a tile that the egg can reach. The rolls are saved, and
there's no notice. Gaps of 60, 140 and 300 ms between the presses all did it in the second case, and
the others were tried at 140 ms. Each is in Warm Hollow.

| Window | Egg | Input | Right egg | What it did |
|-|-|-|-|-|
| 1920 by 1080 | `E--ES` | Restart, then double-click Cancel | `E--ES` | `E--EE` |
| 1920 by 1080 | `N-` | On the page of the dragon `E----------`, "Try again from day 3", then double-click "Replace it" | `E--` | `E--EE` |
| 1920 by 1080 | `E---` | "Back to day 3", then double-click "Go back" | `E--` | `E--EE` |
| 1920 by 1080 | `E---` | Restart, then double-click "Start again" | new | `EEE` |
| 1280 by 800 | `E-` | In "Choose a nest", double-click the middle of Warm Hollow | `E-` | `E-N` |
| 390 by 844, touch | `E-` | The same, with a double tap | `E-` | `E-WW` |

The player never pointed at the cave, so the egg shouldn't move. Cancel should change nothing, and
the ticket and README.md say that trying again and going back give the egg as it was that morning.
Instead, the second case shows column 6, row 3 with 2 rolls left, also after a reload. No night is
lost, and the player can roll back. But in the first case the roll south is gone, so Undo doesn't
give back the egg that they had.

### For the owner to decide

- **A dragon can be lost after just one warning that saving failed.** README.md names this gap. With
  the browser's storage full, rest, and dismiss "Your changes couldn't be saved on this device." Make
  room, roll in a second tab, and then play on and hatch in the first. It shows "Roost (1)" and no
  new warning, and a reload shows "Roost (0)".
- **A damaged save is dropped without a word.** With the saved text cut short, the page opens with a
  new egg and an empty roost. The old text is kept under `dragon-egg.unread`, but a player can't get
  it back. An egg with a refused move is replaced silently too. Both took editing the save by hand.
- **A click on the start of today's trail may go round, and not back.** In Warm Hollow after `ES`,
  a click on column 3, row 3 returns both rolls. After `SE`, it gives `SENW`, with no rolls left and
  the tail underneath. A mouse shows that route first, but a tap doesn't.
- **"Next nest" follows the nest that's showing, and not the dragon's.** With a star in Warm Hollow
  and that nest showing, a Geyser Field dragon's page has a "Next nest" that leads to Crooked Ledge.
  "Try again", beside it, leads to Geyser Field.

### What was tried, and held

- Over 100 games across the six nests, 40 of them tried again, against a separate model that
  searches every way of playing on. The outlook, each lost wish's night, the mother's route, both
  days to return to, the gait and the saved text agreed in all 5,641 comparisons. No answer was
  waited for longer than 0.4 seconds.
- The button and the egg that it gives, for each of the ticket's five dragons. Trying again twice,
  over another egg, and while a second tab plays or hatches. Leaving the page and coming Back.
- Links that are empty, have a stray character or an extra night, or have 6,000 spare rolls.
- A worker that's missing or slow to load, a held Enter, rapid presses on Rest, and keys while a
  dialog is open or after the focused button has gone.
- A dragon's buttons at 390 by 844, 844 by 390 and 320 by 568.
- A roost of 100 dragons, which opens in a second, and of 1,000, which takes 11.

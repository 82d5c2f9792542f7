# Reviews

## 2027-01-08, of 48bf3cc

One bug was found. A handling is written as in the ticket: N, E, S and W are rolls, and a dash is a
night. Everything here was seen in the built page, in Chromium, with mouse, key and touch events.

### Bug: a double press in a dialog also rolls the egg, even on Cancel

It happens wherever the button lies over a tile that the egg can reach. The rolls are saved, and
there's no notice. Gaps of 60, 140 and 300 ms between the presses all did it in the second case, and
the others were tried at 140 ms. Each is in Warm Hollow.

| Window | Egg | Input | Right egg | What it did |
|-|-|-|-|-|
| 1920 by 1080 | `E--ES` | Restart, then double-click Cancel | `E--ES` | `E--EE` |
| 1920 by 1080 | `N-` | On the page of the dragon `E----------`, "Try again from day 3", then double-click "Replace it" | `E--` | `E--EE` |
| 1920 by 1080 | `E---` | "Back to day 3", then double-click "Go back" | `E--` | `E--EE` |
| 1920 by 1080 | `E---` | Restart, then double-click "Start again" | new | `EEE` |
| 1280 by 800 | `E-` | In "Choose a nest", double-click the middle of Warm Hollow | `E-` | `E-N` |
| 390 by 844, touch | `E-` | The same, with a double tap | `E-` | `E-WW` |

The player never pointed at the cave, so the egg shouldn't move. Cancel should change nothing, and
the ticket and README.md say that trying again and going back give the egg as it was that morning.
Instead, the second case shows column 6, row 3 with 2 rolls left, also after a reload. No night is
lost, and the player can roll back. But in the first case the roll south is gone, so Undo doesn't
give back the egg that they had.

### For the owner to decide

- **A dragon can be lost after just one warning that saving failed.** README.md names this gap. With
  the browser's storage full, rest, and dismiss "Your changes couldn't be saved on this device." Make
  room, roll in a second tab, and then play on and hatch in the first. It shows "Roost (1)" and no
  new warning, and a reload shows "Roost (0)".
- **A damaged save is dropped without a word.** With the saved text cut short, the page opens with a
  new egg and an empty roost. The old text is kept under `dragon-egg.unread`, but a player can't get
  it back. An egg with a refused move is replaced silently too. Both took editing the save by hand.
- **A click on the start of today's trail may go round, and not back.** In Warm Hollow after `ES`,
  a click on column 3, row 3 returns both rolls. After `SE`, it gives `SENW`, with no rolls left and
  the tail underneath. A mouse shows that route first, but a tap doesn't.
- **"Next nest" follows the nest that's showing, and not the dragon's.** With a star in Warm Hollow
  and that nest showing, a Geyser Field dragon's page has a "Next nest" that leads to Crooked Ledge.
  "Try again", beside it, leads to Geyser Field.

### What was tried, and held

- Over 100 games across the six nests, 40 of them tried again, against a separate model that
  searches every way of playing on. The outlook, each lost wish's night, the mother's route, both
  days to return to, the gait and the saved text agreed in all 5,641 comparisons. No answer was
  waited for longer than 0.4 seconds.
- The button and the egg that it gives, for each of the ticket's five dragons. Trying again twice,
  over another egg, and while a second tab plays or hatches. Leaving the page and coming Back.
- Links that are empty, have a stray character or an extra night, or have 6,000 spare rolls.
- A worker that's missing or slow to load, a held Enter, rapid presses on Rest, and keys while a
  dialog is open or after the focused button has gone.
- A dragon's buttons at 390 by 844, 844 by 390 and 320 by 568.
- A roost of 100 dragons, which opens in a second, and of 1,000, which takes 11.

## 2027-01-08, of d9989e0

The same code again, looking where the review above didn't: drags and gestures, the drawings, the
diary's words, and unusual browser settings. Two bugs were found. Everything here was seen in the
built page, in Chromium, at 1280 by 800 with a mouse or at 390 by 844 with touch. A tile is written
as (column, row).

### Bug: a drag that strays past the fourth roll changes the route, and dragging back doesn't restore it

Each case is one unbroken drag of a new egg in The Narrows, by mouse or by finger. The way out is
the mother's own route for day 1, `SENE`: (1, 2), (1, 3), (2, 3), (2, 2), (3, 2). The pointer then
strays just over the edge of (4, 2), by 3 pixels with the mouse and under 2 on the phone.

| And then | Right egg | What it did |
|-|-|-|
| It comes back to (3, 2), and lets go | `SENE`, with the horns underneath | `EE`, with the fire gland underneath. Resting drops the outlook from 3 wishes to 2. |
| It goes back along the whole path to (1, 2) | New, with the scales underneath and 4 rolls left | `ESWN`, with the left wing underneath and no rolls left |

SPEC.md says that rolling back along the same path restores the egg's orientation, and the help
that it returns the rolls. The pointer went back just the way it came, but the egg left that path
for one that the player never traced. That's saved, and there's no notice. The arrow keys give the
right egg in both cases, since they refuse the fifth roll as "too far for today". So does the same
drag if it doesn't stray.

Following the mother through all six nests gives 20 routes of four rolls. Straying straight on and
back changed 6 of them, and resting then lost a wish in 5. Undo takes that night back, but then
goes through the rolls that were put in, and not the player's own.

### Bug: a double click on an egg that's held to the lava also rolls it

This is like the first review's bug, but with no dialog. In Warm Hollow with the egg `E--ES`,
press "Hold to the lava", and double-click the middle of the egg, with 140 ms between the presses.
It should be set down as `E--ES`, since the player never pointed at the cave. It's set down and
rolled to `E--`, so both of the day's rolls are gone, and Undo can't bring them back. On the very
first screen, the same double click turns a new egg into `E`. A double tap didn't do it.

### For the owner to decide

- **A click on the tile that the mother marks often isn't her route.** In Warm Hollow after `E--`,
  she gives `ESE` and marks (6, 4) with the right wing. A click there rolls `EES`, with the tail
  underneath, and resting loses a wish. Over her 60 days in the six nests, a click on her mark left
  another organ underneath on 22, and resting then lost a wish on 18. Her words do give the way on
  from there, and a mouse shows the click's route first, but a tap doesn't.
- **A pinch on the cave rolls the egg, and doesn't zoom.** In Warm Hollow after `E--ES`, spreading
  two fingers from (3, 3) and (5, 3) gives `E--WW`.
- **A press on the top of the egg rolls it north.** With its tip to the north, about a tenth of the
  egg's height is drawn over the next tile. In Warm Hollow after `-`, a click or tap there gives `-N`.
- **In high-contrast mode, the calendar shows no growth days.** With forced colors, light or dark,
  the bars and today's mark vanish. Holding the egg to the lava still tells when an organ begins,
  but nothing on the screen tells when it will end.
- **A friend's dragon doesn't survive a reload.** Its link is taken out of the address at once, so
  a reload shows the player's own egg. The link has to be opened again.

### What was tried, and held

- Every sentence about an organ or a night in 120 random dragons' diaries, 20 from each nest,
  against a separate model.
- Pictures of two flyers, a glider and two walkers over their first ten seconds, and ten portraits.
  None was cut off, and the five agreed with their diaries.
- Double presses on Try again, "Back to my egg", "Next nest", the tenth Rest and Hatch, in four
  windows. None reached the button that took its place.
- All 20 of those four-roll routes, dragged exactly, and a swipe on an egg that's held to the lava.
- Caps Lock, Ctrl and Alt with the keys, the order of Tab, and keys with the focus in the calendar
  or on a button that has just been disabled.
- A whole game with the browser's storage blocked. Links with a broken `%` escape, other parameters
  or a fragment.
- Nine more windows, from 320 by 568 to 1366 by 625. None scrolled sideways.
- 700 key presses over two and a half minutes, which left no more elements or listeners, and under
  2 MB more memory.

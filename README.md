# Turning the Dragon Egg

A puzzle on a canvas. Roll an egg between volcanic vents, warm each side while its organ is forming,
and hatch the dragon that your handling made. Its diary explains how it got that way.

It's written in Stet, whose pages are experimental, and has been tried only in Chromium.

    stet run --watch    # serves the page, and needs Node 22.15 or later
    stet test           # the page tests need Chromium
    stet prove

## How to play

- **Hold the egg to the lava** (H) to see what's forming. The horns, tail, fire gland, scales and
  two wings each have one side of the egg, and their own days out of ten.
- **Roll** up to four times a day, by clicking, dragging or the arrow keys. Each roll is a quarter
  turn, so the route decides which side lands down. Going back along today's trail returns the
  rolls.
  - A click or tap takes a shortest route to its tile, unless the mother has marked that tile.
  - In a drag, pointing at a tile next to the egg means that one roll, allowed or refused as with
    the arrow keys. If the pointer is further off, the egg catches up without mixing back and
    forward: it rolls back to a tile on today's trail, and to any other takes the shortest route
    that takes back no roll. If there's none, it waits.
  - A double press that closes a dialog or sets the egg down doesn't also roll it. The cave ignores
    a press that comes within half a second, and 40 pixels, of where a press on anything else was
    let go. Quick presses that are all on the cave's tiles all count.
  - A pinch rolls nothing, and the cave doesn't zoom. A finger moves the egg only once it lifts or
    leaves its tile. If another lands before that, or is already down, even off the cave, neither
    moves it. A second finger later in a drag is ignored.
- **Rest** (R). A vent warms the underside by its number, lava warms a side that faces it by 1, and
  a geyser gives 3 on alternate nights. With 0 heat an organ is tiny, with 1–3 small, with 4–6
  full-grown, and with more enormous. Scales are white, green, red or gold instead. The forecast
  warns when the geyser underneath will sleep, and the diary tells each growth night lost that way.
  While it's dark, the geysers and the glow under the egg are those of the night that's passing.
  They change at dawn, or at once on Undo. An egg that's rolled in the dark glows by its new tile.
- **Hatch** it after the tenth night. Until then, Undo (Z) takes back the latest night or roll, one
  for each press. A roll that you rolled back the same day is already gone, so Undo passes over it.
  Its button says which it will be: "Undo night" or "Undo roll".

The number of the vent or blowing geyser under the egg is shown beside it.

Each of the six nests has three wishes to grant. The browser keeps each nest's egg, and a roost of
your dragons, in which the same handling counts once. A copied link shows a dragon to a friend.
While any dragon shows, the top names that dragon's nest. "Next nest" leads to the one after it, and
is offered just when there is one, and you have a star in the dragon's nest.
If another tab has changed an egg since you saw it, your move or Restart is dropped, with a notice.
A screen reader finds a "Map of the cave" after the picture, with the column and row of every vent,
geyser, lava tile and rock. It's there to be read at will, and no move has it read out again.

**The six nests are final,** because eggs, roosts and links hold only moves. A change to a nest's
tiles, start, growth days or name in links would alter or drop the dragons that people have. New
nests may be added.

## What can still come true

A wish is **within reach** if some allowed way of playing on, without taking back a night, hatches a
dragon that grants it. The **best** is the most wishes that any one such dragon grants. Today's
rolls can be rolled back, so no roll changes either.

- **The outlook** gives the best until the egg hatches, as in "2 wishes can still come true." A
  screen reader hears it only when it changes. A wish that's out of reach is dimmed, and names the
  night that lost it. So does each wish that a hatchling missed, also from the roost or a link. Each
  wish alone may be within reach when the best is under 3, and then none is dimmed.
- **Ask the mother** (M) for today's route from where the egg lies, which may begin by going back
  along today's trail. Of the routes after which a night's rest leaves the best as it is, she picks
  the one where the organs take the most heat tonight, in all. Ties go to the fewest rolls, counting
  those back, and then by the first roll that differs: north, east, south, west. The cave shows the
  route, and marks its end with the organ that would be underneath.
  - While her route shows, a click or tap on the marked tile takes it, and pointing there previews
    it. If that's the egg's own tile, it rolls as you let go. A drag from the egg follows the
    pointer, and not her.
  - Asking sets down an egg that's held to the lava. It changes no egg, and costs no stars.
  - Her advice is renewed at each roll, and each roll that's undone. It goes when the day or the
    nest changes, or on Restart.
  - She can't be asked on hatching day, or when the best is 0.
- **Back to day 3,** or whichever it is, is offered while the best is under 3. That's the last day
  on whose morning all three wishes could come true together. It asks first. The egg is then as it
  was that morning, and Undo goes on from there. Like Restart, it's dropped with a notice if another
  tab has changed the egg.
- **Try again from day 3,** or whichever it is, is on the page of every dragon that missed a wish,
  whether it has just hatched, or comes from the roost or a link. The day is chosen as for going
  back, and the button appears once that's known. It takes you to the dragon's own nest, with the
  egg as the dragon's was that morning. From day 1 that's a new egg, held to the lava.
  - From there it's an egg like any other. It's saved, Undo goes back through its earlier days, and
    the mother waits to be asked. When it hatches, it joins the roost and earns its stars, even if
    its first days were a friend's. Until then, the roost and the stars are as they were.
  - A nest holds one egg. So if you're raising another there, it asks before it replaces that one.
    It doesn't ask if that egg has no roll or night yet, or is just the one that you'd get.
  - If another tab has changed that nest's egg, it's dropped with a notice, and you see that egg.

Each answer comes within a second on a desktop computer, and play goes on meanwhile. An answer for
an earlier egg is never shown as this one's, so the outlook gives way until the new one comes. A
wish that's already lost stays dimmed, and the mother can already be asked. On a phone of 390 by
844, either way up, the cave, Rest, the outlook, both buttons and her words are in view together.
So are all the buttons on a dragon's page.

## The rules that it keeps

Each of these is proved, apart from what it calls only tested. They share one gap: it's only tested
that each control acts on the right egg, dragon and day, and that the page shows and saves the
result. So the proofs don't rule out a press that makes a move you didn't mean.

- **An organ is shaped only by the heat on its side during its own growth days.** Its heat is
  exactly that sum, and its grade follows from the figures above. A night adds the tile's heat
  underneath, 1 on each side that faces lava, and none on top. Rolling warms nothing, and no roll or
  night changes the cave, the calendar or an earlier night. Reading a nest's map, finding the tile
  that lies each way, and looking up an organ's side and days are only tested.
- **Rolling back along the same path restores the egg's orientation** and its place, however long
  the path is, and wherever nights fall on the way out or back. No rock or lava is ever on the way
  back. If no night has passed, it's never refused, and it returns the rolls too. The egg never
  turns into its mirror image. A click on an earlier tile takes a shortest route, or the mother's,
  which may not be the way back.
- **Dragging back along today's trail, tile by tile, restores the egg** and returns the rolls. A drag
  to a tile next to the egg makes that one roll, or none if it's refused. If the egg moves, it ends
  under the pointer, and loses no roll unless that's on today's trail. Finding the tile under the
  pointer is only tested, and so is that the egg does catch up from further off, and by which route.
- **The hatchling flies, glides or walks according to its body.** It flies exactly when its tail got
  some heat and its wings are both enormous, or are both full-grown under horns that aren't
  enormous. It walks exactly when a wing is tiny, or one is small and the other enormous. Otherwise
  it glides. That it then does so on the canvas is only tested.
- **A roll is refused just when** rock or lava is in the way, ten nights have passed, or today's
  trail has four rolls and this one doesn't go back along it. So the egg is never in lava or rock.
  Finding the route to a clicked tile is only tested.
- **The diary's account of an organ is true and complete.** It has every night that warmed that side
  and no other, as too early, in time or too late, and the heat that came in time adds up to the
  organ's. Each night's heat is put down to the vent, geyser or lava that the side really lay on or
  faced. It lists exactly the growth nights on which that side lay on a sleeping geyser. The fault
  that a hatchling blames is one that it has. Putting these into words, in order, is only tested,
  and so are the night-by-night entries.
- **Following a wish's hint grants the wish.** That's proved of the figures that the hint is written
  from. Its wording is only tested, and so is that one egg can follow all three hints in each nest.
- **An egg's saved moves replay to the same egg.** That holds for a new egg, and every roll and
  night keeps it so. Putting the moves in the browser's storage or a link, and reading them out, are
  only tested.
- **Undo takes back what its button says.** Dropping an egg's last move takes back exactly one night
  if that move is called a night, and one roll if it's called a roll. That the day gets its roll
  back is only tested.
- **An outlook is never wrong.** For an egg as it is in the morning, some way of playing on grants
  exactly the best, and none grants more. A wish is called out of reach just when no way grants it.
  No roll changes what can hatch, and no night adds to it. That's proved of the real rules, for any
  number of moves. Picking out the night that lost a wish is only tested.
- **The mother is never wrong.** Until hatching day she has a route, the rules allow it, and a
  night's rest at its end leaves the best as it is. On hatching day the best is what the dragon
  grants, so doing as she says each day grants exactly the best. No other route that keeps the best
  gives more heat tonight. How she breaks ties, and her words and marks, are only tested.
- **Clicking the mother's mark and then resting never lowers the outlook,** since the click takes
  her route. Telling a click from a drag, and handing it the route that shows, are only tested.
- **Going back and trying again keep the past.** An egg that's taken back to a morning has exactly
  the rolls and nights from before it, and none of that day's.
- **The day to go back to, or to try again from, still has all three wishes.** One dragon could
  grant them all that morning, and none could the next. Collecting each morning's outlook in order,
  and that a day is named whenever there is one, are only tested.
- **The picture of a rolling egg starts from the right orientation:** the one that the rolls still
  to be shown will turn into the real egg's. Queueing those rolls, and placing and painting the
  shell, are only tested.
- **No egg is thrown away without a yes, unless it hatches.** Restart and going back wait for a yes.
  So does trying again, unless the nest's egg has no roll or night, or is the one that you'd get.
  Hatching hands a dragon to the roost before it clears the nest. The proof covers the order of
  those steps, and that an egg is otherwise saved only by a roll, a night, Undo or choosing a nest.
  It's only tested that no other control, such as asking the mother, sets off one of those four.
- **Only hatching adds to the roost.** Trying again adds no dragon, and opening a friend's link
  saves no egg or dragon. This rule and the one before rest on Stet's experimental model of a page.
- **A save replaces an egg just when it's the one that the player saw,** and leaves the other nests
  and the roost alone. Adding a dragon keeps every other dragon and egg. Remembering which egg was
  seen, and reading the saved one to compare it with, are only tested.

None of this says that the browser managed to save. If it couldn't, the page says so and plays on,
and a reload goes back to the last save that worked. Once you dismiss that notice, saves can go on
failing without another. If another tab saves in the meantime, this one saves nothing more until
it's reloaded.

These are checked as the page runs:

- A map has the right size, known tiles and an egg on open floor, or the page panics.
- A nest has three wishes, and outlooks are asked only of one cave's mornings, or the search panics.
- A saved egg or a link is replayed through the rules. An egg that breaks them is replaced by a new
  one, and such a link is refused.

These are only tested, besides those named above:

- Whole games in random caves, against a plain model of "How to play" (rules/model.tests).
- The mother's choice of route, ties included, against a plain model that tries every move on the
  last two days (rules/guidance.tests).
- That the six nests haven't changed in any tile, start, growth day or name, and that a sample of
  old links from each gives the same dragons, with the same names (rules/final.tests).
- That the help and each nest's advice agree with the rules. The tests try out what each sentence
  says, and compare every word, so they fail if either changes alone (views/help.tests and
  rules/advice.tests).
- That a double press or a pinch moves nothing, and so that Cancel leaves the egg as it was with one
  press or two (pointer.tests). Fingers are Chromium's simulated ones, and not a real phone's.
- The page: its controls, Undo, the calendar and forecast, stars, saving, two tabs at once, and
  its fit in windows from 320 pixels across or high.
- That no earlier egg's answer or other dragon's day shows, and that the outlook is announced only
  when it changes. That's read from the markup, and not with a real screen reader.
- That each nest's cave can be drawn from the map that a screen reader gets. That's read from the
  markup, and hasn't been tried with a real screen reader.
- The drawings, at a few pixels each, and otherwise by eye. The pixels follow a rolling egg along
  one winding route, Geyser Field through two nights, and one flyer, one glider and one walker for
  several seconds.

No proof says that the mother answers in time. That was measured by hand: in Chromium, the slowest
answer for 40 random games in each nest took under 0.1 seconds. She works in a worker, or on the
page itself if that can't be loaded.

For someone who asks for less motion, the hatchling is held still in the middle of its flight, glide
or walk. Nobody has listened to the sounds.

## The code

In site/src, rules/ has the rules and art/ has the drawing, and neither has any state. game.stet
holds the egg, motion.stet what the picture is in the middle of, foresight.stet the mother's
answers, and saved.stet what's kept. views/ has the markup. pointer.stet tells a click from a drag,
a pinch or a double press, and rules/steering.stet says which rolls a click or a drag means.

In rules/, search.stet finds whether some wishes can be granted together, outlook.stet makes an
outlook of that, and guidance.stet picks her route. reach.stet says what they have to mean. It holds
only definitions and proofs, as do retracing.stet and the files that end in _proofs.

It uses Stet's look, icons, dialog, toasts, tooltips, shortcuts and extra/data_table. It leaves
extra/undo, whose history is held in memory: Undo here replays the saved moves but the last, so it
still works after a reload.

# Turning the Dragon Egg

This is a puzzle for the browser. You roll an egg between volcanic vents, warm each side while its
organ is forming, and hatch the dragon that your handling made. The egg's mother has three wishes
for it, and the dragon's diary explains how it got its body.

## Hatch a first dragon

You need Stet, and Node 22.15 or later. Run this, and open http://127.0.0.1:8080.

    stet run --watch

1. Press the right arrow. The egg rolls onto a vent, and the page says "Tonight: 3 heat for the left
   wing."
2. Press R ten times, to rest there for ten nights.
3. Click "Hatch the egg". Out comes Obwick the Lopsided, who has one enormous wing, and walks.

To do better, click "Try again from day 3". Each day, press M and roll as the mother says before you
rest. That dragon grants all three wishes.

## How to play

An egg hatches after ten days. Each day you roll it a little way, and then it rests for the night.

- **Hold the egg to the lava** (H) to see what's forming. The horns, tail, fire gland, scales and
  two wings each have one side of the egg, and their own growth days.
- **Roll** up to four times a day, by clicking, dragging or the arrow keys, but never into rock or
  lava. Each roll is a quarter turn, so the route decides which side lands down. Rolling back along
  a path restores the egg's orientation, and along today's trail it also returns the rolls.
- **Rest** (R), and the night warms the egg. A vent warms the underside by its number, a geyser
  warms it by 3 on alternate nights, and lava warms each side that faces it by 1.
- **An organ takes only the heat on its side during its growth days.** With 0 heat it's tiny, with
  1–3 small, with 4–6 full-grown, and with more enormous. Scales are white, green, red or gold
  instead.
- **Hatch** the egg after the tenth night, when it can no longer roll or rest. The dragon flies if
  its tail got some heat, and its wings are both enormous, or are both full-grown under horns that
  aren't enormous. It walks if a wing is tiny, or if one is small and the other enormous. Any other
  dragon glides.
- **Grant the wishes.** Each of the six nests has three, and a hint under each tells how to grant
  it. A nest has a star for each wish that your best dragon from it granted.

### When you need help

- **Undo** (Z) takes back the latest night or roll, until the egg hatches. **Restart** asks first,
  and gives you a new egg.
- **The outlook** gives the *best*, which is the most wishes that one dragon from this egg can still
  grant. Only a night can lower it, since today's rolls can be rolled back. A wish that no way of
  playing on can grant is dimmed, and names the night that lost it.
- **Ask the mother** (M) for a route after which a night's rest leaves the best as it is. The cave
  shows it, and marks its end with the organ that would be underneath. Asking costs no stars.
- **Back to day 3,** or whichever it is, is offered while the best is under 3. It asks first, and
  gives you the egg as it was on the last morning when all three wishes could come true together.
- **Try again from day 3** gives you that morning's egg for any dragon that missed a wish, whether
  it has just hatched, or comes from your roost or a friend's link.

### The fine points

**Pointing**

- A click or tap takes a shortest route to its tile. On the mother's mark it takes her route, and if
  that's the egg's own tile, it rolls as you let go. Pointing at a tile previews the click's route.
- A drag follows the pointer, and not the mother. A tile next to the egg means that one roll, which
  is allowed or refused as with the arrow keys. From further off, the egg rolls back to a tile on
  today's trail, and to any other takes the shortest route that takes back no roll, or else waits.
- A double press that closes a dialog or sets the egg down doesn't also roll it. The cave ignores a
  press within half a second, and 40 pixels, of where a press on anything else was let go. Quick
  presses on the cave's tiles all count, and so do those on a Roll button.
- A pinch rolls nothing, and the cave doesn't zoom. A finger moves the egg only once it lifts or
  leaves its tile. If another lands before that, or is already down, even off the cave, neither
  moves it. A second finger later in a drag is ignored.

**Nights and Undo**

- The number of the vent or blowing geyser under the egg is shown beside it. The forecast warns when
  that geyser will sleep, and the diary tells each growth night that was lost that way.
- While it's dark, the geysers and the glow under the egg are those of the night that's passing.
  They change at dawn, or at once on Undo. An egg that's rolled in the dark glows by its new tile.
- Undo takes back one move for each press, and its button says which: "Undo night" or "Undo roll".
  It passes over a roll that you rolled back the same day.

**The outlook and the mother**

- The outlook shows until the egg hatches, and a dragon's page names the night that lost each wish
  that it missed. If each wish alone can still come true, none is dimmed, even with a best under 3.
- Her route starts where the egg lies, and may begin by rolling back. Of those that keep the best,
  she picks the one that gives the organs the most heat tonight, in all. Ties go to the fewest
  rolls, counting those back, and then by the first roll that differs: north, east, south, west.
- Asking sets down an egg that's held to the lava, and changes no egg. She can't be asked on
  hatching day, or when the best is 0.
- Her advice is renewed at each roll, and each roll that's undone. It goes when the day or the nest
  changes, or on Restart or Try again.
- Each answer comes within a second on a desktop computer, and play goes on meanwhile. An earlier
  egg's answer is never shown as this one's, so the outlook gives way until the new one comes. A
  wish that's already lost stays dimmed, and she can already be asked.

**Going back and trying again**

- Either gives an egg like any other. It's saved, and Undo goes back through its earlier days.
- Try again appears once its day is known, and takes you to the dragon's own nest. From day 1 it
  gives a new egg, held to the lava. The roost and the stars stay as they are until that egg
  hatches. Then it counts as yours, even if its first days were a friend's.
- A nest holds one egg, so Try again asks before it replaces another. It doesn't ask if that egg has
  no roll or night yet, or is just the one that you'd get.

**Saves, dragons and links**

- The browser keeps each nest's egg, and a roost of your dragons, in which the same handling counts
  once. A copied link shows a dragon to a friend, and saves nothing for them.
- If another tab has changed an egg since you saw it, your move, Restart, going back or trying again
  is dropped with a notice, and you see that tab's egg.
- While a dragon shows, the top names its nest, though "Choose a nest" still marks yours. "Next
  nest" leads to the one after the dragon's, just when there is one and you have a star in the
  dragon's nest.
- **The six nests are final,** because eggs, roosts and links hold only moves. A change to a nest's
  tiles, start, growth days or name in links would alter or drop the dragons that people have. New
  nests may be added.

**Screens and screen readers**

- On a phone of 390 by 844, either way up, the cave, Rest, the outlook, the mother's two buttons and
  her words are in view together. So are all the buttons on a dragon's page.
- A screen reader hears the outlook only when it changes. After the picture it finds a "Map of the
  cave", with the column and row of every vent, geyser, lava tile and rock. No move has that read
  out again.
- For someone who asks for less motion, the hatchling is held still in the middle of its flight,
  glide or walk.

### Known limits

- If the browser can't save, the page says so and plays on, and a reload goes back to the last save
  that worked. Once you dismiss that notice, saves can fail without another. If another tab saves
  meanwhile, this one saves nothing more until it's reloaded, so a new dragon can be lost.
- A damaged save is dropped without a word. Its text is kept under `dragon-egg.unread`, but a player
  can't get it back. A saved egg that breaks the rules is silently replaced by a new one.
- A friend's dragon doesn't survive a reload, so its link has to be opened again.
- A click on a tile of today's trail may go round, and not back. A tap gets no preview of that.
- The top of the egg can be drawn over the tile to its north, and a press there rolls it north.
- In high-contrast mode, the calendar shows neither the growth days nor today's mark.
- A large roost is slow to open. It took a second for 100 dragons, and 11 seconds for 1,000.

## What is proved

`stet prove` shows that everything in this list holds for every input. No proof says which egg a
control acts on, or what the page then shows. So they don't rule out a press that makes a move you
didn't mean, or a save that fails.

- **Heat.** A night adds the tile's heat underneath, 1 on each side that faces lava, and none on
  top. An organ's heat is exactly the sum on its side during its growth days, and gives its grade.
  Rolling warms nothing, and no move changes the cave, the calendar or an earlier night.
- **Rolling.** A roll is refused just when rock or lava is in the way, ten nights have passed, or
  today's trail has four rolls and this one doesn't go back along it. So the egg is never in rock or
  lava. It never turns into its mirror image.
- **Rolling back.** Going back along a path of any length restores the egg's orientation and place,
  wherever the nights fall, and meets no rock or lava. If no night has passed, it's never refused,
  and it returns the rolls.
- **Dragging.** A drag to the next tile makes that one roll, or none if it's refused, so dragging
  back tile by tile restores the egg and its rolls. If the egg moves, it ends under the pointer, and
  loses no roll unless the pointer is on today's trail.
- **The dragon.** It flies, glides or walks exactly as above, and any fault that it blames is one
  that it has. A body that meets the figures in a wish's hint grants that wish.
- **The diary.** An organ's account has every night that warmed its side and no other, as too early,
  in time or too late, and each with its true source. The heat that came in time adds up to the
  organ's. It lists exactly the growth nights that were spent on a sleeping geyser.
- **The outlook.** For an egg as it is in the morning, some way of playing on grants exactly the
  best, and none grants more, however many moves it takes. A wish is called out of reach just when
  no way grants it. No roll changes what can hatch, and no night adds to it.
- **The mother.** Until hatching day she has a route that the rules allow and that keeps the best,
  and no other such route gives more heat tonight. Doing as she says each day grants exactly the
  best. Clicking her mark takes her route, so resting there never lowers the outlook.
- **Undo and going back.** Dropping an egg's last move takes back exactly one night or one roll,
  whichever that move is called. An egg that's taken back to a morning has exactly the moves from
  before it. On the morning that's offered, one dragon could grant all three wishes, and on the next
  none could.
- **Saving.** An egg's saved moves replay to the same egg. A save replaces an egg just when it's the
  one that the player saw, and leaves the other nests and the roost alone. Adding a dragon keeps
  every other dragon and egg.
- **Keeping your egg.** Restart, going back and trying again throw an egg away only after a yes,
  except where Try again needn't ask. Hatching puts the dragon in the roost before it clears the
  nest, and nothing else adds to the roost. Otherwise an egg is saved only by a roll, a night, Undo
  or choosing a nest, and never by opening a link. This rests on Stet's experimental model of a
  page.
- **The picture.** A rolling egg is drawn from the orientation that the rolls still to be shown will
  turn into the real egg's.

## What is only tested

`stet test`, which needs Chromium, tries everything in this list on examples. None of it is proved.

- **Heat.** Tests cover reading a nest's map, finding the tile that lies each way, and looking up an
  organ's side and days. They also play whole games in random caves against a plain model of "How
  to play" (rules/model.tests).
- **Pointing.** Tests cover finding the tile under the pointer, telling a click from a drag, the
  route that a click is given, and whether and how the egg catches up with a drag. They check that a
  double press, even on Cancel, or a pinch moves nothing (pointer.tests).
- **The dragon and the diary.** Tests cover the wording and order of the diary, its night-by-night
  entries, the wording of the hints, and that one egg can follow all three hints in each nest.
- **The outlook and the mother.** Tests cover which night lost a wish, her words and marks, and that
  no earlier egg's answer or other dragon's day shows. Her choice of route, ties included, is
  compared with a plain model that tries every move on the last two days (rules/guidance.tests).
- **Undo and going back.** Tests check that the day gets its roll back, that each morning's outlook
  is collected in order, and that a day is offered whenever there is one.
- **Saving.** Tests cover writing and reading the browser's storage and links, remembering which egg
  was seen, and two tabs at once. They check that the six nests haven't changed, and that a sample
  of old links gives the same dragons with the same names (rules/final.tests).
- **The page.** Tests check that each control acts on the right egg, dragon and day, that none sets
  off another move, and that the page shows and saves the result. They cover the calendar, the
  forecast, the stars, what a screen reader is given, and windows from 320 pixels across or high.
- **The help.** Tests try out each sentence of the help and of each nest's advice, and compare every
  word, so they fail if the words or the rules change alone (views/help.tests, rules/advice.tests).
- **The picture.** Tests look at a few pixels of each drawing. They follow a rolling egg along one
  route, Geyser Field through two nights, and a flyer, a glider and a walker for several seconds.

### Other checks, and what has none

- Some things are checked as the page runs. It panics unless a map has the right size, known tiles
  and an egg on open floor, a nest has three wishes, and outlooks are asked only of one cave's
  mornings. Every saved egg and link is replayed, and a link that breaks the rules is refused.
- The mother's speed was measured by hand. Her slowest answer in 40 random games in each nest took
  under 0.1 seconds. She works in a worker, or on the page itself if that can't be loaded.
- Stet's pages are experimental, and this one has been tried only in Chromium, with simulated
  fingers and no real screen reader. The rest of the drawing was judged by eye, and nobody has
  listened to the sounds.

## The code

In site/src, rules/ has the rules and art/ has the drawing, and neither has any state. game.stet
holds the egg, motion.stet what the picture is in the middle of, foresight.stet the mother's
answers, and saved.stet what's kept. pointer.stet follows each press, and views/ has the markup.

In rules/, egg.stet rolls and rests the egg, routing.stet finds today's routes, and steering.stet
says which one a click or a drag means. search.stet finds whether some wishes can be granted
together, outlook.stet makes an outlook of that, and guidance.stet picks the mother's route.
moves.stet and reach.stet say what those have to mean. They hold only definitions and proofs, as do
retracing.stet and the files that end in _proofs.

The tests of x.stet are in x.tests. Going back, trying again and the page's layout have test files
of their own, beside game.tests. The page tests share the helpers in player.tests, and any test may
take its eggs from rules/sample_eggs.tests. A handling is written with N, E, S and W for rolls and a
dash for a night, so Obwick's is `E----------`.

The page uses Stet's look, icons, dialog, toasts, tooltips, shortcuts and extra/data_table. It
leaves extra/undo, whose history is held in memory. Undo here replays the saved moves but the last,
so it still works after a reload.

# Turning the Dragon Egg

A puzzle on a canvas. Roll an egg between volcanic vents, warm each side while its organ is forming,
and hatch the dragon that your handling made. Its diary explains how it got that way.

It's written in Stet, whose pages are experimental, and has been tried only in Chromium.

    stet run --watch    # serves the page, and needs Node 22.15 or later
    stet test           # the page tests need Chromium
    stet prove

## How to play

- **Hold the egg to the lava** (H) to see what's forming. The horns, tail, fire gland, scales and
  two wings each have one side of the egg, and their own days out of ten.
- **Roll** up to four times a day, by clicking, dragging or the arrow keys. Each roll is a quarter
  turn, so the route decides which side lands down. Going back along today's trail returns the
  rolls.
- **Rest** (R). A vent warms the underside by its number, lava warms a side that faces it by 1, and
  a geyser gives 3 on alternate nights. With 0 heat an organ is tiny, with 1–3 small, with 4–6
  full-grown, and with more enormous. Scales are white, green, red or gold instead.
- **Hatch** it after the tenth night. Until then, Undo (Z) takes back any roll or night.

Each of the six nests has three wishes to grant. The browser keeps each nest's egg, and a roost of
your dragons, in which the same handling counts once. A copied link shows a dragon to a friend.

## The rules that it keeps

These are proved, of the code in site/src/rules:

- **An organ is shaped only by the heat on its side during its own growth days.** Its heat is
  exactly that sum, and other sides and days make no difference. Rolling warms nothing. A night adds
  just what was worked out for it beforehand: the tile's heat underneath, 1 on each side that faces
  lava, and none on top.
- **Rolling back along the same path restores the egg's orientation,** however long the path is.
  The latest roll can always be rolled back that day, and the egg never turns into its mirror image.
- **The hatchling flies, glides or walks according to its body.** It flies exactly when its tail got
  some heat and its wings are both enormous, or are both full-grown under horns that aren't
  enormous. It walks exactly when a wing is tiny, or one is small and the other enormous. Otherwise
  it glides.
- The egg is never in lava or rock, a day's trail is at most four rolls, and there are at most ten
  nights.

These are only tested:

- Reading the maps, each tile's heat, and finding a route to a clicked tile.
- That one dragon can grant all three wishes, in every nest.
- The diary's words, and that a saved or shared egg replays to the same dragon.
- The page: its controls, the calendar and forecast, saving, two tabs at once, and the hatchling's
  movement. The drawings are checked at a few pixels each, and otherwise by eye.

Nobody has listened to the sounds.

## The code

In site/src, rules/ has the rules and art/ has the drawing, and neither has any state. game.stet
holds the egg, motion.stet what the picture is in the middle of, and saved.stet what's kept. views/
has the markup.

It uses Stet's look, icons, dialog, toasts, tooltips, shortcuts and extra/data_table. It leaves
extra/undo, whose history is held in memory: Undo here replays the saved moves but the last, so it
still works after a reload.

@import "stet/look";

@palette { color: #ff8a3d; gray: neutral }

:root {
  --font-heading: "Iowan Old Style", Palatino, Georgia, "Liberation Serif", serif;
  --radius: 10px;
  --cave: #120b14;
  --stone: #1f1621;
  --edge: #3a2c3c;
  --gold: #ffd166;
}

html, body { background: var(--cave) }
h1, h2, h3, p { margin: 0 }
h2 { font-family: var(--font-heading) }
.emblem { width: 1.5rem; height: 1.5rem; flex: none }

.page.dark { --secondary: #372a3b; --muted: #372a3b; --accent: #47374c; --popover: var(--stone); --card: var(--stone) }

/* The frame. The canvas is as large as it can be without making the page scroll. */

.page {
  --panel-width: 25rem;
  max-width: max(58rem, calc((100dvh - 15rem) * 4 / 3 + var(--panel-width) + 3rem));
  margin: 0 auto;
  padding: 0 1rem 0.5rem;
  background: none;
  outline: none;
}

.masthead { display: flex; flex-wrap: wrap; align-items: center; gap: 0.25rem 1rem; padding: 0.6rem 0 }
.masthead h1 { margin-right: auto; font-size: 1.7rem; color: var(--gold) }
.tools { display: flex; flex-wrap: wrap }

main {
  display: grid;
  grid-template: "stage panel" "counsel panel" "wishes panel" 1fr / minmax(0, 1fr) var(--panel-width);
  column-gap: 1rem;
}

main > :is(.stage, .counsel) { margin-bottom: 0.6rem }
.stage { grid-area: stage }

.stage canvas {
  display: block;
  width: 100%;
  /* A swipe on the cave rolls the egg, so the cave must leave somewhere else to scroll from. */
  max-width: calc((100svh - 3.5rem) * 4 / 3);
  height: auto;
  margin-inline: auto;
  aspect-ratio: 4 / 3;
  border-radius: 14px;
  box-shadow: 0 0 0 1px var(--edge);
  cursor: pointer;
}

.stage canvas.rolling { touch-action: none }

.panel {
  grid-area: panel;
  display: flex;
  flex-direction: column;
  gap: 0.75rem;
  min-width: 0;
  padding: 1rem;
  border: 1px solid var(--edge);
  border-radius: 14px;
  background: var(--stone);
}

.panel > header { display: flex; align-items: baseline; justify-content: space-between }
.panel h2 { font-size: 1.5rem }
.rolls { color: var(--gold) }

/* The controls. */

.controls { display: grid; grid-template-columns: auto 1fr; gap: 0.75rem }
/* Undo has room for its longest label, so that no button moves when that changes. */
.actions { display: grid; grid-template-columns: minmax(0, 3fr) minmax(0, 2fr); gap: 0.4rem }
.actions button { height: auto; touch-action: manipulation }
.actions button:not(.half) { grid-column: span 2 }
.actions .half { padding-inline: 0.25rem }

.forecast {
  grid-column: 1 / -1;
  display: flex;
  align-items: center;
  min-height: 3.6rem;
  padding: 0.35rem 0.75rem;
  border-radius: var(--radius);
  background: var(--cave);
}

.forecast.refused { color: #ffab9d }

.compass {
  display: grid;
  grid-template: ". north ." 3rem "west middle east" 3rem ". south ." 3rem / 3rem 3rem 3rem;
  gap: 3px;
}

.compass button { height: auto; padding: 0; gap: 0; touch-action: manipulation }
.compass .blocked { background: none }
.compass .blocked .arrow { opacity: 0.15 }
.arrow { display: flex; rotate: var(--turn) }
.roll-north { grid-area: north; flex-direction: column-reverse; --turn: -90deg }
.roll-east { grid-area: east }
.roll-south { grid-area: south; flex-direction: column; --turn: 90deg }
.roll-west { grid-area: west; flex-direction: row-reverse; --turn: 180deg }
.underneath { grid-area: middle; display: grid; place-items: center; align-content: center; line-height: 1.1 }
.underneath .emblem { width: 1.9rem; height: 1.9rem }

/* The calendar. */

.panel .calendar { flex: none; border: 0; background: none; font-size: 0.8rem; --row-background: var(--stone) }
.calendar :is(th, td) { height: auto; padding: 0.4rem 0.15rem; background: none; font-size: inherit }
.organ { display: flex; align-items: center; gap: 0.35rem }
.total { display: block; min-width: 5rem; color: var(--muted-foreground) }
.total b { color: var(--foreground) }
.days { display: grid; grid-template-columns: repeat(10, minmax(0, 1fr)); gap: 1px; width: min(11rem, 42vw) }
.days > span { height: 1.4rem; border-radius: 3px; font-size: 0.72rem; line-height: 1.4rem; text-align: center }
td .days > span { background: #ffffff08 }
td .days > .growing { background: #6f5878 }
td .days > .growing.past { background: #3a2c3c }
td .days > .growing.fed { color: var(--gold); font-weight: 700 }
td .days > .growing.fed.past { background: #ff8a3d; color: var(--cave) }
td .days > .today { box-shadow: inset 0 0 0 1px #ffd16640 }
td .days > .today.growing { box-shadow: inset 0 0 0 1.5px var(--gold) }
th .days > .today { background: var(--gold); color: var(--cave) }
.legend { display: flex; justify-content: space-between; color: var(--muted-foreground); font-size: 0.8rem }
.legend b { color: var(--gold) }
.advice { display: flex; align-items: center; gap: 0.5rem; margin-top: auto; color: var(--muted-foreground); font-size: 0.85rem }

/* What the mother foresees. */

/* There's always room for her longest route and both buttons, so that no control moves. */
.counsel { grid-area: counsel; container-type: inline-size; display: flex; align-items: center; gap: 0.5rem }
.tidings { flex: 1; min-width: 0; font-size: 0.9rem; line-height: 1.125rem }
.outlook { color: var(--gold); font-weight: 600 }
.words { min-height: 2lh; font-style: italic }
.offers { display: flex; flex-direction: row-reverse; gap: 0.3rem }
.offers button { height: 2.25rem; touch-action: manipulation }

@container (max-width: 34rem) {
  .words { min-height: 3lh }
  .offers { display: grid; grid-template-rows: 1fr 1fr }
}

@container (max-width: 22rem) {
  .tidings { padding-left: 0.3rem }
  .offers button { padding-inline: 0.4rem; font-size: 0.8rem }
  .offers svg { display: none }
}

/* Most answers come too soon for this to be worth a flicker. */
.waiting { color: var(--muted-foreground); font-weight: 400; animation: linger 0.3s step-end }
@keyframes linger { from { opacity: 0 } }

/* The wishes. */

.wishes { grid-area: wishes }
.wishes h2 { margin-bottom: 0.3rem; color: var(--muted-foreground); font-size: 1rem; font-style: italic; font-weight: 400 }
.wishes ul { display: flex; flex-wrap: wrap; gap: 0.4rem; margin: 0; padding: 0 }

.wishes li {
  flex: 1 1 13rem;
  display: grid;
  grid-template-columns: auto 1fr;
  align-content: start;
  align-items: center;
  column-gap: 0.6rem;
  margin: 0;
  padding: 0.5rem 0.75rem;
  border: 1px solid var(--edge);
  border-radius: var(--radius);
  background: var(--stone);
  line-height: 1.3;
}

.wishes li.granted { border-color: #ffd16680 }
.wishes li.lost { border-style: dashed; background: none }
.wishes li.lost > :not(em) { opacity: 0.55 }
.wishes em { grid-column: 2; color: #ffab9d; font-size: 0.8rem }
.wishes .star { grid-row: span 2; font-size: 1.3rem }
.star { display: inline-flex; color: #85718c }
.star.earned { color: var(--gold) }
.star.earned svg { fill: currentColor }

/* The diary. Beside the canvas it scrolls, so that it doesn't stretch the page. */

.diary {
  flex: 1 1 0;
  display: grid;
  align-content: start;
  gap: 0.7rem;
  overflow-y: auto;
  padding: 1rem;
  border-radius: var(--radius);
  background: #f6e8cd;
  box-shadow: inset 0 0 2.5rem #c9975855;
  color: #3a2419;
  font: 1rem / 1.3 var(--font-heading);
  scrollbar-color: #b08a5a transparent;
}

/* The ink appears as the shell breaks, so that the diary doesn't give the dragon away. */
@media (prefers-reduced-motion: no-preference) {
  .diary > * { animation: ink 0.8s 2s backwards }
}

@keyframes ink { from { filter: blur(8px); opacity: 0.15 } }

.diary :is(h2, h3) { color: #8f2a10; font-family: inherit; outline: none }
.diary hgroup p { color: inherit; font-style: italic }
.decision { padding-bottom: 0.7rem; border-bottom: 1px solid #c9a878; font-size: 1.15rem; font-style: italic }
.diary :is(ul, ol) { display: grid; gap: 0.55rem; margin: 0; padding: 0 }
.diary ol { padding-left: 2rem }
.diary ul li { display: flex; gap: 0.5rem; margin: 0 }
.farewell { display: flex; flex-wrap: wrap; gap: 0.4rem }
.farewell button { flex: 1 1 40%; min-height: 2.5rem }
/* This one comes a moment after the rest, so it has a row of its own and squeezes none of them. */
.farewell .again { flex-basis: 100% }

/* The dialogs. */

dialog.popup { width: min(50rem, 100vw - 1rem); max-width: none }
.popup > header { display: flex; align-items: center; justify-content: space-between }
.popup h2 { font-size: 1.5rem; color: var(--gold) }
.gallery { display: grid; grid-template-columns: repeat(auto-fill, minmax(min(13rem, 36vw), 1fr)); gap: 0.75rem }

.gallery button {
  display: grid;
  place-content: start stretch;
  justify-items: center;
  gap: 0.2rem;
  overflow: hidden;
  padding: 0 0 0.5rem;
  border: 1px solid var(--edge);
  border-radius: var(--radius);
  background: var(--cave);
  text-align: center;
}

.gallery button:is(:hover, [aria-pressed="true"]) { border-color: var(--gold) }
.gallery canvas { width: 100%; height: auto }

.help { display: grid; grid-template-columns: repeat(auto-fit, minmax(min(18rem, 100%), 1fr)); gap: 1rem 2rem }
.help h3 { margin-bottom: 0.25rem }

/* In two columns, the keys stand beside the last two topics, which together are about as tall. */
@media (width > 54rem) {
  .help section:last-child { grid-area: 3 / 2 / span 2 }
}

/* Under a large cave the wishes share one row, each as wide as its words need. */
@media (width > 54rem) and (height > 30rem) {
  .wishes ul { flex-wrap: nowrap }
  .wishes li { flex-basis: auto }
}

@media (max-height: 45rem) {
  .panel { gap: 0.5rem; padding-block: 0.6rem }
  .calendar :is(th, td) { padding-block: 0.25rem }
}

@media (max-height: 45rem) and (width > 54rem) {
  .wishes li { column-gap: 0.4rem; padding: 0.3rem 0.5rem; font-size: 0.8rem }
}

@media (max-width: 54rem) {
  .page { padding: 0 0.5rem 1rem }
  .masthead h1 { font-size: 1.35rem }
  main { grid-template: "stage" "counsel" "panel" "wishes" / minmax(0, 1fr) }
  .wishes { margin-top: 0.6rem }
  .panel { padding: 0.75rem }
  /* When Try again comes, the diary makes way, and not the buttons above it. */
  .diary { flex: none; overflow-anchor: none }
  .farewell { order: -1 }
  .tools button { padding-inline: 0.45rem }
  .panel .calendar { font-size: 0.72rem }
  .calendar .emblem { width: 1.15rem }
  .days { width: 39vw }
  .total { min-width: 4.4rem }
}

/* On a phone that's turned sideways, the mother and the controls are beside the cave. */
@media (min-width: 40rem) and (max-height: 30rem) {
  .page { max-width: none; padding-inline: 0.5rem }
  .masthead { padding-block: 0.2rem }
  .masthead h1 { font-size: 1.2rem }

  main {
    grid-template: "stage counsel" "stage panel" "wishes panel" 1fr / minmax(0, calc((100svh - 4.5rem) * 4 / 3)) minmax(22rem, 1fr);
    column-gap: 0.6rem;
  }

  main > .counsel { margin-bottom: 0.3rem }
  .wishes { margin-top: 0 }
  .panel { gap: 0.3rem; padding: 0.4rem 0.75rem }
  .panel:has(.diary) { grid-row: 1 / -1 }
  .panel > header h2 { font-size: 1.15rem }
  .controls { row-gap: 0.4rem }
  .compass { grid-template-rows: repeat(3, 2.75rem) }
  .forecast { min-height: 2.75rem; padding-block: 0.1rem }
  .days { width: 9.5rem }
}

@media (max-width: 24rem) {
  .actions .half svg { display: none }
}

@media (max-width: 22rem) {
  .page { padding-inline: 0.1rem }
  .controls { column-gap: 0.4rem }
  .actions button { padding-inline: 0.25rem; font-size: 0.8rem }
}

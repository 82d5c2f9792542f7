@import "stet/look";

@palette { color: #ff8a3d; gray: neutral }

:root {
  --font-heading: "Iowan Old Style", Palatino, Georgia, "Liberation Serif", serif;
  --radius: 10px;
  --cave: #120b14;
  --stone: #1f1621;
  --edge: #3a2c3c;
  --gold: #ffd166;
}

html, body { background: var(--cave) }
h1, h2, h3, p { margin: 0 }
h2 { font-family: var(--font-heading) }
.emblem { width: 1.5rem; height: 1.5rem; flex: none }

/* The frame. The canvas is as large as it can be without making the page scroll. */

.page {
  --panel-width: 25rem;
  max-width: max(58rem, calc((100dvh - 9.5rem) * 4 / 3 + var(--panel-width) + 3rem));
  margin: 0 auto;
  padding: 0 1rem 0.5rem;
  background: none;
  outline: none;
}

.masthead { display: flex; flex-wrap: wrap; align-items: center; gap: 0.25rem 1rem; padding: 0.6rem 0 }
.masthead h1 { margin-right: auto; font-size: 1.7rem; color: var(--gold) }

main { display: grid; grid-template-columns: minmax(0, 1fr) var(--panel-width); gap: 0.6rem 1rem }
.stage canvas { display: block; width: 100%; height: auto; aspect-ratio: 4 / 3; border-radius: 14px; box-shadow: 0 0 0 1px var(--edge) }

.panel {
  display: flex;
  flex-direction: column;
  gap: 0.75rem;
  min-width: 0;
  padding: 1rem;
  border: 1px solid var(--edge);
  border-radius: 14px;
  background: var(--stone);
}

.panel > header { display: flex; align-items: baseline; justify-content: space-between }
.panel h2 { font-size: 1.5rem }
.rolls { color: var(--gold) }

/* The controls. */

.controls { display: grid; grid-template-columns: auto 1fr; gap: 0.75rem }
.actions { display: grid; gap: 0.4rem }
.actions button { height: auto }

.forecast {
  grid-column: 1 / -1;
  display: flex;
  align-items: center;
  min-height: 3.6rem;
  padding: 0.35rem 0.75rem;
  border-radius: var(--radius);
  background: var(--cave);
}

.forecast.refused { color: #ffab9d }

.compass {
  display: grid;
  grid-template: ". north ." 3rem "west middle east" 3rem ". south ." 3rem / 3rem 3rem 3rem;
  gap: 3px;
}

.compass button { height: auto; padding: 0; gap: 0; touch-action: manipulation }
.compass .blocked { border-style: dashed; background: none }
.compass .blocked .arrow { opacity: 0.15 }
.arrow { display: flex; rotate: var(--turn) }
.roll-north { grid-area: north; flex-direction: column-reverse; --turn: -90deg }
.roll-east { grid-area: east }
.roll-south { grid-area: south; flex-direction: column; --turn: 90deg }
.roll-west { grid-area: west; flex-direction: row-reverse; --turn: 180deg }
.underneath { grid-area: middle; display: grid; place-items: center; align-content: center; line-height: 1.1 }
.underneath .emblem { width: 1.9rem; height: 1.9rem }

@media (max-width: 54rem) {
  .page { padding: 0 0.5rem 1rem }
  .masthead h1 { font-size: 1.35rem }
  main { grid-template-columns: minmax(0, 1fr) }
  .panel { padding: 0.75rem }
}

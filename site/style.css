@import "stet/look";

@palette { color: #5b3f86; gray: warm }

:root {
  --plum: #5b3f86;
  --paper: #fbf4e2;
  --ink: #33261c;
  --rule: #ddd0b0;
  --font-heading: Georgia, "Liberation Serif", serif;
  --font-sans: var(--font-heading);
  --font-size: 16px;
}

html, body { background: #2b2a24; }
h1, h2, h3, p, ol, ul, figure { margin: 0; }
ol, ul { padding: 0; list-style: none; }
[tabindex="-1"]:not(button) { outline: none; }

/* The map is as large as it can be with its controls still in the window. */
.page {
  --map-width: max(600px, (100dvh - 215px) * 1000 / 680);
  --side-width: 400px;
  max-width: calc(var(--map-width) + var(--side-width) + 40px);
  margin: auto;
  padding: 0 14px 10px;
  background: none;
  color: var(--ink);
}

.masthead { display: flex; flex-wrap: wrap; align-items: center; gap: 4px 20px; padding: 9px 0; }
.masthead h1 { color: var(--paper); font-size: 1.65rem; font-style: italic; font-weight: normal; }

.days { display: flex; flex: 1; color: #bdb49c; font-size: 0.9rem; }
.days li { display: flex; align-items: center; gap: 4px; margin: 0; padding: 2px 10px; border-radius: 1em; }
.days [aria-current="date"] { background: #f0cf72; color: var(--ink); font-weight: bold; }

.table-top { display: grid; grid-template-columns: minmax(0, 1fr) var(--side-width); gap: 12px; }
.outdoors { display: grid; grid-template-rows: auto 1fr; gap: 10px; min-width: 0; }
.sheet { padding: 12px 16px; border-radius: 10px; background: var(--paper); }
.trouble { display: flex; align-items: center; justify-content: space-between; gap: 12px; margin-bottom: 10px; padding-block: 6px; background: #f0cf72; }
.portrait { flex: none; width: 72px; border-radius: 50%; background: #ead9ac; }

/* The way to win shares the side column. It goes above the lists, and below anything that she says. */
.table-top:has(.way) { grid-template-rows: 1fr auto; }
.table-top:has(.way):has(.lists) { grid-template-rows: auto 1fr; }
.table-top:has(.way) .outdoors { grid-row: span 2; }
.table-top:has([aria-expanded="true"]) .outdoors { position: sticky; top: 10px; align-self: start; }
.lists { order: 1; }

@media (width < 980px) {
  .page { padding-inline: 6px; }
  .table-top { grid-template-columns: minmax(0, 1fr); }
  .outdoors { display: contents; }
  .tally { order: 1; }
  .masthead { column-gap: 6px; }
  .masthead h1 { flex: 1; font-size: clamp(1.1rem, 5vw, 1.65rem); line-height: 1.1; }
  .days { order: 1; flex-basis: 100%; flex-wrap: wrap; font-size: 0.75rem; }
  .days li { gap: 2px; padding-inline: 5px; }
}

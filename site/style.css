@import "stet/look";
@palette { color: #e0a24a; gray: warm }

:root {
  --font-heading: "Iowan Old Style", "Palatino Linotype", Palatino, Georgia, serif;

  /* Grounds. The ink lets the plain show through behind buttons and the story's newest line, families'
     names, the story's older lines and the title. */
  --ink: #211812;
  --ink-pill: #211812d0;
  --ink-tag: #211812c0;
  --ink-faded: #211812a8;
  --ink-shade: #211812a0;
  --ink-raised: #2e2219;
  --edge: #45331f;
  --sheen: #fff2;

  /* Words are paper, or dust if they matter less, or amber to be noticed. On the plain they're chalk. */
  --paper: #f6ead2;
  --dust: #c7b598;
  --amber: #f0b45e;
  --chalk: #fff8e6;
  --chalk-shadow: #2a1a0e;

  /* What lies over what, from the bottom up. Messages and dialogs are above them all. */
  --layer-chart-beads: 1; /* A bead is wider than its bar, and would go under the next. */
  --layer-title: 1;       /* The plain runs on under it. */
  --layer-reckoning: 2;   /* The title's shade reaches down into the panels' row. */
  --layer-zoom: 3;        /* In a short window, they reach up into that shade too. */
  --layer-card: 4;        /* Nothing may cover it, and in a short window it lies over the controls. */
}

html, body { margin: 0; height: 100%; overflow: hidden; }

/* The plain lies under the title's row, and the panels begin below it, however the title wraps.
   The second column is the reckoning's. */
main { position: fixed; inset: 0; display: grid; grid-template: auto minmax(0, 1fr) auto / minmax(0, 1fr) auto; background: var(--ink); }

h1, h2 { font-family: var(--font-heading); }

/* The story and the zoom buttons each have a column along the bottom, so they can't overlap. */
.plain { grid-area: 1 / 1 / 3 / 2; position: relative; overflow: hidden; display: grid; grid-template-columns: 1fr auto 1fr; align-content: end; align-items: end; padding: 0.5rem; }
.plain .zoomable-buttons { position: relative; z-index: var(--layer-zoom); inset: auto; grid-column: 3; justify-self: end; margin-left: 0.5rem; }
canvas { position: absolute; inset: 0; width: 100%; height: 100%; touch-action: none; outline-offset: -3px; }
.no-gpu { position: absolute; inset: 45% 0 auto; text-align: center; }

.bead {
  display: inline-block; flex: none; width: 0.8em; height: 0.8em; border-radius: 50%;
  background-image: radial-gradient(circle at 34% 30%, #fffb, transparent 45%);
  box-shadow: 0 0 0 1px #0008;
}

.tool-dig, .tool-fill { cursor: crosshair; }
.toasts { --toasts-inset: 0.8rem 0 auto 0; margin-inline: auto; }

/* Nothing can lie over a message, so while a card is open only the newest shows, in the title's row. */
main:has(#card) .toasts { --toasts-inset: 0.25rem 0 auto 0; padding-block: 0; }
main:has(#card) .toast { padding-block: 0.2rem; font-size: 0.8rem; line-height: 1.2; }
main:has(#card) .toast:not(:first-child) { display: none; }

/* The title */
.masthead {
  grid-area: 1 / 1 / 2 / -1; z-index: var(--layer-title); display: flex; gap: 0.4rem; align-items: start; margin-bottom: -1.5rem; padding: 0.7rem 1rem 2rem;
  color: var(--paper); background: linear-gradient(var(--ink-shade), transparent); pointer-events: none;
}
.masthead hgroup { flex: 1; text-shadow: 0 1px 3px var(--ink); }
.masthead h1 { margin: 0; font-size: 1.5rem; font-weight: 500; line-height: 1.15; }
.masthead p { display: flex; gap: 0.5rem; align-items: center; margin: 0; font-size: 0.85rem; color: inherit; }
.masthead button { border-color: transparent; color: var(--paper); background: var(--ink-pill); pointer-events: auto; }
.help { width: min(36rem, 92vw); }
.help p { color: inherit; }
.help h2 { font-size: 1.25rem; outline: none; }

/* Words on the plain */
.labels { position: absolute; inset: 0; pointer-events: none; }
.labels > span { position: absolute; left: 0; top: 0; transform: translateX(-50%); white-space: nowrap; }
.labels .well { font: italic 0.78rem/1 var(--font-heading); color: var(--chalk); text-shadow: 0 0 3px var(--chalk-shadow), 0 1px 2px var(--chalk-shadow); }
.labels .family {
  display: flex; gap: 4px; align-items: center; justify-content: center; border-radius: 9px;
  font: 600 11.5px/1 var(--font-sans); color: var(--paper); background: var(--ink-tag); will-change: translate;
}
.labels .middle {
  position: absolute; inset: 0; width: 1.5rem; height: 1.5rem; margin: auto; filter: drop-shadow(0 0 1px var(--chalk-shadow)) drop-shadow(0 0 1px var(--chalk-shadow));
  background: linear-gradient(var(--chalk) 0 0) center / 2px 100% no-repeat, linear-gradient(var(--chalk) 0 0) center / 100% 2px no-repeat;
}

/* The story */
.story { position: relative; grid-column: 2; margin-bottom: 0.2rem; display: grid; gap: 0.25rem; justify-items: center; pointer-events: none; }
.story button {
  display: block; height: auto; min-height: 0; padding: 0.2rem 0.8rem; border: 0; border-radius: 1rem; opacity: 1;
  font: 1rem/1.35 var(--font-heading); white-space: normal; color: var(--paper); background: var(--ink-pill);
  pointer-events: auto; animation: appear 0.5s;
}
.story button:disabled { pointer-events: none; }
.story button:not(:last-child) { font-size: 0.88rem; background: var(--ink-faded); }
.story .bead { margin-right: 0.45em; }
@keyframes appear { from { opacity: 0; } }

/* The chosen elephant's card. Its size and place are under "The panels' layout". */
#card {
  z-index: var(--layer-card); overflow: auto; scroll-padding-bottom: 1.5rem; padding: 0.7rem 0.9rem 0; border-radius: 0.7rem;
  font-size: 0.85rem; color: var(--paper); background: var(--ink); box-shadow: 0 0 0 1px var(--edge);
}
#card header { display: flex; gap: 0.2rem; align-items: center; }
#card h2 { flex: 1; margin: 0; font-size: 1.3rem; }
#card h3 { margin: 0.6rem 0 0; padding-top: 0.6rem; border-top: 1px solid var(--sheen); font: 600 1rem var(--font-heading); }
.doing { margin: 0.1rem 0 0.3rem; color: var(--dust); }
.memories { margin: 0.3rem 0 0; padding: 0; list-style: none; }
.memories li { display: grid; grid-template-columns: auto 1fr auto; gap: 0.5rem; align-items: center; margin: 0; }
.memories em { font-size: 0.78rem; color: var(--amber); }
.memories small { color: var(--dust); }
.member {
  display: grid; grid-template-columns: 1fr auto 2.6rem; gap: 0.6rem; width: 100%; height: auto; min-height: 0;
  padding: 0.15rem 0.35rem; border: 0; font: inherit; text-align: start; background: none; box-shadow: none;
}
.member:hover, .member[aria-pressed=true] { background: var(--sheen); }
.member progress { width: 100%; height: 4px; }
.string { display: flex; gap: 2px; }

/* The reckoning. Its size and place are under "The panels' layout" too. */
.reckoning {
  z-index: var(--layer-reckoning); overflow: auto; scroll-padding-block: 3.5rem;
  padding: 0 0.9rem; border-radius: 0.7rem; font-size: 0.85rem; color: var(--paper); background: var(--ink-raised);
}
.reckoning > header { position: sticky; top: 0; display: flex; gap: 0.4rem; align-items: center; padding-block: 0.5rem; background: inherit; }
.reckoning h2 { flex: 1; margin: 0; font-size: 1.3rem; }
.reckoning h3, .reckoning h4 { margin: 0; font: 600 1rem var(--font-heading); }
.reckoning h4 { display: flex; gap: 0.5rem; justify-content: space-between; align-items: baseline; }
.reckoning h4 span { font: 0.85rem var(--font-sans); color: var(--amber); }
.reckoning article { margin-top: 0.6rem; padding-top: 0.5rem; border-top: 1px solid var(--sheen); }
.reckoning p { margin: 0.15rem 0 0; color: inherit; }
.reckoning .note { color: var(--dust); }
.reckoning .link { height: auto; min-height: 0; font: inherit; text-decoration: underline; }
.earlier { margin-top: 1.2rem; }
.earlier ul { display: grid; grid-template-columns: 1fr 1fr; margin: 0.3rem 0 0; padding: 0; list-style: none; }
.earlier li { margin: 0; }
.totals { display: flex; gap: 0.4rem; justify-content: space-between; margin: 0.4rem 0 0; text-align: center; }
.totals div { display: flex; flex-direction: column-reverse; justify-content: start; }
.totals dd { margin: 0; font: 600 1.3rem/1.2 var(--font-heading); }
.totals dt { font-size: 0.72rem; font-weight: 400; line-height: 1.15; color: var(--dust); }

/* The panels' layout. A window is wide, upright or sideways, and only that one block gives the card
   its size and place. The card keeps off the zoom buttons, unless it then couldn't show her name and
   three memories, when it lies over whatever is below. In a short window, it's wide enough that no
   memory takes two lines. */
.panels { --card-least-height: 8.75rem; --card-width: 20rem; }
@media (height <= 600px) {
  .panels { --card-width: 24rem; }
}

/* Wide: the card is in a top corner of the plain, and the reckoning has a column of its own. */
@media (width > 820px) {
  .panels { display: contents; }
  #card { grid-area: 2 / 1; place-self: start end; width: var(--card-width); max-height: max(100% - 4rem, var(--card-least-height)); margin-inline: 0.8rem; }
  #card.left { justify-self: start; }
  .reckoning { grid-area: 2 / 2; width: 22rem; margin-inline: 0.5rem; }
}

/* In the other two, they share a box that lies over the plain. If that's very short, the reckoning
   takes the controls' room too. */
@media (width <= 820px) {
  .panels { grid-area: 2 / 1; z-index: var(--layer-card); display: flex; gap: 0.4rem; padding: 0 0.5rem 0.5rem; pointer-events: none; }
  .panels > * { pointer-events: auto; }
}
@media (width <= 820px) and (height <= 480px) {
  .panels:has(.reckoning) { grid-row: 2 / 4; }
}

/* Upright: the card is across the top, and the reckoning is below it. */
@media (width < 568px), (width <= 820px) and (height > 600px) {
  .panels { flex-direction: column; }
  #card { flex: none; max-height: max(40%, var(--card-least-height)); }
}

/* Sideways: they stand side by side. The reckoning hides the zoom buttons, so the card can then be
   as tall as it is. */
@media (568px <= width <= 820px) and (height <= 600px) {
  .panels { justify-content: end; align-items: start; }
  #card { width: var(--card-width); max-height: max(100% - 3.5rem, var(--card-least-height)); }
  #card.left { margin-right: auto; }
  #card:has(+ .reckoning) { max-height: max(100%, var(--card-least-height)); }
  .reckoning { flex: 1 0 18rem; max-height: 100%; }
}

/* The foot of a box that scrolls */
.more-below, .no-more { height: 1.25rem; margin-inline: -0.9rem; }
.more-below { position: sticky; bottom: 0; display: flex; gap: 0.2rem; align-items: center; justify-content: center; font-size: 0.75rem; color: var(--amber); background: var(--edge); }
.no-more { position: relative; margin-top: -1.25rem; background: inherit; }

/* The panel along the bottom */
main > footer { grid-area: 3 / 1 / 4 / -1; display: grid; grid-template-columns: auto minmax(0, 1fr) auto; gap: 0.5rem 1.5rem; padding: 0.7rem 1.1rem; color: var(--paper); }
.clock, .actions { display: grid; gap: 0.45rem; align-content: space-between; }
.actions .row { --gap: 0.45rem; flex-wrap: nowrap; }
.actions button, .clock button { flex: 1; }
.actions .undo { flex: none; }
.clock .segmented, .actions .segmented { display: flex; flex: 1; }
.date { display: grid; grid-template-columns: auto 1fr; gap: 0.2rem 0.6rem; align-items: baseline; width: 12rem; }
.date h2 { margin: 0; font-size: 1.45rem; line-height: 1.1; font-variant-numeric: lining-nums tabular-nums; white-space: nowrap; }
.date progress { grid-column: 1 / -1; width: 100%; height: 3px; }
.weather { display: flex; gap: 0.35rem; align-items: center; justify-self: end; }

/* The chart of the rain */
.rain { display: grid; grid-template: minmax(3.4rem, 1fr) auto / 1fr 1fr; gap: 0.2rem 0.5rem; }
.rain figure { display: grid; grid-row: span 2; grid-template-rows: subgrid; margin: 0; min-width: 0; }
.rain figcaption { margin: 0; font-size: 0.78rem; line-height: 1.2; color: var(--dust); }
.plan { padding-left: 0.5rem; border-left: 2px solid var(--paper); }
.past figcaption { text-align: end; }
.bars { display: grid; grid-auto-flow: column; grid-auto-columns: minmax(0, 1fr); gap: 1px; }
.past .bar > div { opacity: 0.7; }
.remembered::after {
  content: ""; position: absolute; z-index: var(--layer-chart-beads); top: -5px; left: calc(50% - 5px); width: 10px; height: 10px;
  border-radius: 50%; background: currentColor; box-shadow: 0 0 0 1.5px var(--paper);
}
.plan .bars { gap: 2px; cursor: crosshair; touch-action: none; }
.bar { position: relative; background: color-mix(in srgb, currentColor var(--tint), transparent); border-radius: 2px; }
.bar > div { position: absolute; inset: auto 0 0; min-height: 2px; border-radius: 2px; background: currentColor; }
.bars:focus-visible .cursor { outline: 2px solid var(--paper); }

/* In a narrow window, the chart has a row of its own, and the words are smaller. */
@media (width <= 820px) {
  main > footer { grid-template-columns: minmax(0, 1fr) 1fr; gap: 0.6rem; padding: 0.6rem; font-size: 0.85rem; }
  .rain { grid-area: 1 / 1 / 2 / -1; grid-template-columns: 1fr 2.2fr; }
  .past .bars { gap: 0; }
  .plan .bars { gap: 1px; }
  .date { width: auto; }
  .story button { font-size: 0.88rem; }
  .story button:nth-last-child(3) { display: none; }
  .masthead { padding-inline: 0.6rem; }
  .masthead hgroup { align-self: center; }
  .masthead h1 { font-size: 1.05rem; line-height: 1.05; }
  .masthead p { display: none; }
  main > footer button { padding-inline: 0.4rem; font-size: 0.8rem; }
  .actions button:not(.undo) svg { display: none; }
}

@media (width <= 480px) {
  .plain .zoomable-buttons { flex-direction: column; }
  .masthead { gap: 0.25rem; }
  .masthead button { padding-inline: 0; aspect-ratio: 1; }
}

/* The date leaves room for the tools and Undo, even in a drought of a later century. */
@media (width <= 370px) {
  .date { column-gap: 0.25rem; }
  .date h2 { font-size: 1.05rem; }
  .weather { gap: 0.25rem; font-size: 0.75rem; }
}

@import "stet/look";

@palette { color: #c2412d; gray: warm }

:root {
  --font-heading: "Iowan Old Style", "Palatino Linotype", Georgia, serif;
  --radius: 10px;
  --night: #17343a;
  --paper: #fdf3dc;
  --ink: #3a2418;
  --faint-ink: #75573c;
  --banana: #ffd23f;
  --better: #1d7a3e;
  --worse: #b3261e;
}

:root { min-height: 100%; background: radial-gradient(circle at 35% 0, #27565a, var(--night) 70%) fixed var(--night) }

body { background: none }

/* The square is as large as it can be with the whole page in view. */
.game {
  display: grid;
  grid-template-columns: minmax(0, max(34rem, (100dvh - 8.2rem) * 960 / 756)) 23rem;
  gap: 0.6rem 1rem;
  justify-content: center;
  padding: 0.6rem 1rem;
  background: none;
  color: var(--ink);
}

.game > header { grid-column: 1 / -1; display: flex; align-items: center; gap: 0.5rem 1.5rem }
h1 { margin: 0; color: var(--banana); font-size: 1.75rem; white-space: nowrap }
h1 em { color: var(--paper); font-size: 0.7em; font-weight: 400 }

.calendar { display: flex; gap: 0.2rem; margin: 0; padding: 0; list-style: none; font-size: 0.8rem; font-weight: 600 }
.calendar li { margin: 0; padding: 0.2rem 0.55rem; border-radius: 1rem; color: #d6e5e0 }
.calendar .past { color: #93b3ad; text-decoration: line-through }
.calendar [aria-current] { background: var(--banana); color: var(--ink) }

.tools { display: flex; gap: 0.3rem; margin-inline-start: auto }
.tools button { border: 0; background: #ffffff1a; color: var(--paper); box-shadow: none }
.tools button:hover { background: #ffffff33 }
.tools button[aria-pressed="true"] { background: var(--banana); color: var(--ink) }

.stage { align-self: start; overflow: hidden; border-radius: 14px; box-shadow: 0 8px 30px #0006 }
#market { display: block; width: 100%; aspect-ratio: 960 / 756; touch-action: manipulation }
#market:focus-visible { outline: 3px solid var(--banana); outline-offset: -3px }
#advice {
  display: grid;
  place-content: center;
  min-height: 3.2rem;
  margin: 0;
  padding: 0.3rem 1rem;
  background: var(--paper);
  font-weight: 600;
  line-height: 1.25;
  text-align: center;
}
#advice.refused { background: #ffdcd2; color: #9c1c14 }

aside { display: grid; gap: 0.6rem; align-content: start }
.panel { display: grid; gap: 0.45rem; padding: 0.7rem 0.9rem; border-radius: 14px; background: var(--paper) }
.panel h2 { display: flex; justify-content: space-between; align-items: baseline; margin: 0; font-size: 1.1rem }
.panel h2 small { color: var(--faint-ink); font: 600 0.8rem var(--font-sans) }
.panel p { margin: 0; font-size: 0.875rem; line-height: 1.35 }
#instruction { min-height: 2.7em }
.buttons { display: flex; gap: 0.4rem }
.buttons button { padding-inline: 0.6rem }
.turn .buttons > :not(.primary) { width: 5.1rem }
.turn .buttons > .skip { width: 10.6rem }
.buttons .primary { flex: 1 }

.tiles { display: grid; grid-template-columns: repeat(5, minmax(0, 1fr)); gap: 0.35rem }
.tile {
  display: grid;
  align-content: start;
  gap: 0;
  min-height: 5.8rem;
  padding: 0.15rem;
  border: 2px solid #e2c898;
  border-radius: 10px;
  background: #f5e0b2;
  font-size: 0.72rem;
  font-weight: 600;
  line-height: 1.1;
  text-align: center;
  white-space: normal;
  user-select: none;
  transition: translate 0.12s, box-shadow 0.12s;
}
.tile canvas { width: 100%; max-width: 4.5rem; margin-inline: auto; pointer-events: none }
button.tile:enabled:hover { translate: 0 -2px }
button.tile[aria-pressed="true"] { border-color: #c2412d; background: #fffbef; box-shadow: 0 5px 10px #3a241840; translate: 0 -4px }
.tile.played { border-style: dashed; background: none }

.customers dl { display: grid; grid-template-columns: 1fr auto; gap: 0.1rem 0.3rem; margin: 0; font-size: 0.875rem }
.customers dt { color: inherit; font-weight: 600 }
.customers dd { margin: 0; text-align: end }
.customers small { color: var(--faint-ink); font-size: 0.75rem; font-weight: 400 }
.figure { font-variant-numeric: lining-nums tabular-nums; font-weight: 700; white-space: nowrap }
.figure b { color: var(--better) }
.figure b.worse { color: var(--worse) }

.slate { grid-template-columns: 1fr auto; gap: 0.25rem 0.6rem; border: 4px solid #a5713f; background: #263033; color: #f1f3ea }
.slate h2 { color: inherit }
.slate .figure { --better: #9ee6a8; --worse: #ff8577 }
#habits b { color: var(--banana) }
.slate .news { grid-column: 1 / -1; display: grid; align-content: center; min-height: 3.1em; padding-top: 0.3rem; border-top: 1px dashed #ffffff55 }
#coming-reach { color: #b9c4c0 }
#odds, #forecast { font-weight: 700 }
.reach { grid-area: 1 / 2 / span 2; align-self: center; width: 3.9rem; fill: #ffffff1c }
.reach .within { fill: #f1f3ea }
.reach .monkey { fill: var(--banana) }

.tally { --sold: #2f9160; --stolen: #c2412d; --on-display: #f2b90f }
#score { color: var(--ink); font-size: 1.1rem }
.bunch { display: grid; grid-auto-flow: column; grid-template-rows: repeat(6, 1fr); grid-auto-columns: 1fr; height: 3.3rem }
.bunch i {
  width: 150%;
  margin-left: -50%;
  border-right: 3.5px solid var(--on-display);
  border-radius: 50%;
  rotate: 25deg;
  transition: border-color 0.8s;
}
.bunch .sold { border-color: var(--sold) }
.bunch .stolen { border-color: var(--stolen) }
.tally ul { display: flex; justify-content: space-between; margin: 0; padding: 0; list-style: none; font-size: 0.875rem; font-weight: 700 }
.tally li { margin: 0; color: #7d5c00 }
.tally li.sold { color: #1f7048 }
.tally li.stolen { color: #ad3320 }

dialog { background: var(--paper); color: var(--ink) }
dialog h2 { outline: none }
.help p { color: inherit }
:is(.buttons, dialog) button:not(.primary) { background: #f0dcae }
.help { width: 40rem; font-size: 0.925rem }
.samples { display: grid; grid-template-columns: repeat(auto-fit, minmax(15rem, 1fr)); gap: 0.5rem; padding: 0; list-style: none }
.samples li { display: flex; align-items: center; gap: 0.5rem; margin: 0; padding: 0.4rem; border-radius: 10px; background: #f5e0b2; font-size: 0.85rem; line-height: 1.3 }
.samples canvas { flex: none; width: 4rem }
.results { text-align: center }
.results tr { --row-background: var(--paper) }
.results :is(th, td) { height: auto; padding: 0.3rem 0.4rem; background: var(--paper) }
.results .buttons { flex-wrap: wrap }
.results h2 { margin: 0; font-size: 1.9rem }
.results p { margin: 0.3rem 0 }
#sum { color: var(--faint-ink); font-size: 0.875rem }
.stars { display: flex; justify-content: center; gap: 0.8rem; color: var(--faint-ink); font-size: 0.75rem }
.stars span { display: grid; justify-items: center }
.stars svg { width: 3rem; height: 3rem; color: #d5bc8c; stroke-width: 1.2 }
.stars .earned svg { color: #b98200; fill: var(--banana) }

/* The panels grow and shrink with the square, so that they all fit beside it. */
@media (min-width: 52.01rem) {
  :root { font-size: clamp(0.82rem, min(2dvh, 1.3vw), 1.25rem) }
}

@media (max-width: 70rem) {
  .tools span { display: none }
}

@media (max-width: 52rem) {
  .game { grid-template-columns: minmax(0, 1fr); padding: 0.5rem 0.35rem }
  .game > header { flex-wrap: wrap; gap: 0.3rem }
  h1 { font-size: 1.2rem }
  .calendar { order: 1; flex-basis: 100%; justify-content: space-between }
  #advice { min-height: 3.9rem; font-size: 0.85rem }
}

/* This leaves some room at 320 pixels, for a wider font or a scroll bar. */
@media (max-width: 23rem) {
  .calendar li { padding-inline: 0.4rem }
  .tile { padding-inline: 0 }
  .buttons button, .results td { font-size: 0.875rem }
  .turn .buttons > :not(.primary) { width: 3.8rem }
  .turn .buttons > .skip { width: 8rem }
  .turn .buttons svg { display: none }
  .results { padding-inline: 0.75rem }
  .results :is(th, td) { padding-inline: 0.25rem }
}

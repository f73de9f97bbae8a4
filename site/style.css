@import "stet/look";

@palette { color: #d92b3a; gray: warm }

:root {
  --ink: #33264a;
  --night: #241b35;
  --paper: #fffaf0;
  --dim: #c9bfdc;
  --gold: #ffe08a;
  --good: #7fe0b0;
  --bad: #ff9a8a;
  --font-heading: Georgia, "Noto Serif", "DejaVu Serif", serif;
}

body { margin: 0; background: var(--night) }

.game {
  display: grid;
  grid-template: auto minmax(0, 1fr) auto / minmax(0, 1fr);
  height: 100dvh;
  background: var(--night);
  color: var(--paper);
  outline: none;
  user-select: none;
}

.game > header, .game > footer {
  box-sizing: border-box;
  width: 100%;
  max-width: 90rem;
  margin: 0 auto;
  padding: 0.5rem 1.25rem;
}

.game > header { display: flex; align-items: center; gap: 0.5rem 1.25rem }
.game h1 { margin: 0; font-size: 1.3rem; color: var(--gold); white-space: nowrap }

.day-picker { margin-right: auto; color: var(--paper); background: #ffffff14 }
.day-picker:hover { background: #ffffff28 }
.day-picker span { color: var(--dim); font-weight: 400 }

.tools { display: flex }
.tools button { color: var(--paper); background: none }
.tools button:hover { background: #ffffff28 }

.gauge {
  display: flex;
  align-items: center;
  gap: 0.4rem;
  margin: 0;
  color: var(--dim);
  white-space: nowrap;
}

.gauge strong { font-size: 1.3rem; font-variant-numeric: tabular-nums; color: var(--paper) }
.gauge.urgent, .gauge.urgent strong { color: var(--bad) }

.game > footer {
  display: grid;
  grid-template-columns: minmax(0, 1fr) auto;
  align-items: center;
  gap: 0.35rem 1rem;
}

.advice { grid-column: 1 / -1; margin: 0; font-size: 1.05rem; font-weight: 600; color: var(--gold) }

.reorder { display: flex; align-items: center; gap: 0.4rem }

.send-back {
  min-width: 15.5rem;
  height: 3rem;
  justify-content: space-between;
  border: 0;
  background: var(--gold);
  color: var(--ink);
  font-weight: 700;
}

.send-back:hover { background: #fff0c0 }

.send-back kbd {
  border: 1px solid;
  border-radius: 0.3rem;
  padding: 0 0.35rem;
  background: none;
  color: inherit;
  font: 600 0.75rem/1.5 var(--font-sans);
}

.undo { flex: none; border: 0; padding-inline: 0.6rem; background: #ffffff14; color: var(--paper) }
.undo:hover:enabled { background: #ffffff28 }

/* The briefing is placed by this one's size, and may lie over the roster. */
.stage { position: relative; z-index: 1; container-type: size }

.map {
  position: absolute;
  inset: 0;
  width: 100%;
  height: 100%;
  touch-action: none;
  cursor: pointer;
}

/* The bus is always at the bottom of the map, so this keeps to the top. */
.banner {
  position: absolute;
  top: 0.2rem;
  left: 50%;
  translate: -50% 0;
  width: max-content;
  max-width: 85%;
  margin: 0;
  padding: 0.4rem 1rem;
  border-radius: 1.2rem;
  background: var(--night);
  text-align: center;
  pointer-events: none;
}

.card-dialog {
  width: min(28rem, 100vw - 2rem);
  border: 0;
  border-radius: 1.2rem;
  padding: 1.6rem;
  background: var(--paper);
  color: var(--ink);
  text-align: center;
}

.wide-dialog { width: min(52rem, 100vw - 2rem); max-width: none }
.card-dialog[open] { display: grid; gap: 0.7rem }
.card-dialog::backdrop { background: #241b3566; backdrop-filter: none }
.card-dialog > * { margin: 0 }
.card-dialog h2 { font: 700 1.6rem var(--font-heading) }

.card-dialog > footer {
  display: flex;
  flex-wrap: wrap;
  justify-content: center;
  gap: 0.6rem;
  margin-top: 0.6rem;
}

/* The lettering on the map. */
.drawing text { font-weight: 800; text-anchor: middle }
.hotel-sign { font: 700 19px var(--font-heading); letter-spacing: 4px; fill: #7a4f63 }
.shop-sign { font-size: 16px; letter-spacing: 3px; fill: var(--paper) }
.stop-sign { font-size: 20px; letter-spacing: 3px; fill: #c79a2e }
.bus-sign { font-size: 12px; letter-spacing: 2px; fill: var(--paper) }
.door-number { font-size: 23px; fill: var(--ink) }

.ribbon {
  fill: none;
  stroke-width: 9;
  stroke-linecap: round;
  stroke-linejoin: round;
  opacity: 0.6;
  translate: 0 6px;
}

.sight { fill: #fff6c8; fill-opacity: 0.42; stroke: #fff; stroke-width: 2; stroke-linejoin: round }
.head-number circle { fill: var(--ink); stroke: var(--gold); stroke-width: 1.5 }
.head-number text { font-size: 12px; fill: var(--gold) }

/* At the end, whoever was counted climbs aboard, and the bus pulls away. */
.boarded .figure, .boarded .head-number { animation: climb-aboard 0.5s ease-in forwards }
.departed .bus { animation: pull-away 1.6s 0.4s ease-in forwards }

@keyframes climb-aboard { to { translate: 0 24px; opacity: 0 } }
@keyframes pull-away { 60% { opacity: 1 } to { translate: 260px 0; opacity: 0 } }

@media (prefers-reduced-motion: reduce) {
  .boarded .figure, .boarded .head-number, .departed .bus { animation-duration: 0s }
}

@media (max-width: 1060px) {
  .day-picker span, .gauge span { display: none }
}

@media (max-width: 860px) {
  .game h1 { position: absolute; clip-path: inset(50%) }
}

/* An upright phone. The footer's rows have fixed heights, so the map doesn't jump as they fill. */
@media (max-width: 699px) and (orientation: portrait) {
  .game > header, .game > footer { padding-inline: 0.6rem }
  .game > header { flex-wrap: wrap; gap: 0.1rem 0.8rem }

  .game h1 {
    position: static;
    clip-path: none;
    flex: 1 0 calc(100% - 12rem);
    order: -2;
    font-size: 0.9rem;
    white-space: normal;
  }

  .tools { order: -1 }
  .game > footer { grid-template-columns: minmax(0, 1fr) }
  .advice { height: 2.6em; font-size: 0.95rem; line-height: 1.3 }
  .send-back { flex: 1; min-width: 0; justify-content: center }
  .banner { font-size: 0.75rem }
}

/* A narrow phone has room for a tour's number only without these icons. */
@media (max-width: 374px) {
  .numbered .gauge svg { display: none }
}

/* A phone on its side. The buttons share a row with the roster, so they're set tight. */
@media (max-height: 499px) and (orientation: landscape) {
  .game > header, .game > footer { padding-block: 0.2rem }
  .advice { font-size: 0.85rem }
  .banner { font-size: 0.75rem }
  .game > footer { column-gap: 0.5rem; padding-inline: 0.6rem }
  .send-back { min-width: 0 }
  .send-back, .undo { height: 2.2rem; padding-inline: 0.5rem; font-size: 0.85rem }
}

@media (pointer: coarse) {
  .send-back kbd { display: none }
}

/*
 * The card keeps to the half of the map that the guide isn't in. A press goes through it.
 *
 * It has --share of its height above --level, unless that would take it up to the top bar's
 * buttons. The two rooms say how far it can reach beyond the map without meeting a button.
 */
.briefing {
  --level: 45cqh;
  --share: 50%;
  --room-above: 0.49rem;
  --room-below: 1.7rem;
  position: absolute;
  top: var(--level);
  left: var(--middle, 74%);
  translate: -50% calc(-1 * min(var(--share), var(--level) + var(--room-above)));
  display: flex;
  flex-direction: column;
  gap: 0.55rem;
  box-sizing: border-box;
  width: min(23rem, 48%);
  max-height: calc(100% + var(--room-above) + var(--room-below));
  padding: 1.2rem 1.4rem;
  border-radius: 1.1rem;
  background: var(--paper);
  color: var(--ink);
  box-shadow: 0 0.6rem 2rem #241b3566;
  pointer-events: none;
}

.briefing.west { --middle: 26% }
.scroller { overflow-y: auto; gap: inherit }
.words { display: grid; gap: inherit }
.words > * { margin: 0 }

/* Words that don't fit take presses, so as to scroll. A scrollbar couldn't, so they fade instead. */
@supports (container-type: scroll-state) {
  .scroller { container-type: scroll-state; scrollbar-width: none }

  @container scroll-state(scrollable: y) {
    .words { pointer-events: auto }
  }

  @container scroll-state(scrollable: bottom) {
    .scroller::after {
      content: "";
      position: sticky;
      bottom: -1px;
      display: block;
      height: 1.5rem;
      margin-top: -1.5rem;
      background: linear-gradient(transparent, var(--paper));
    }
  }
}

/* A browser that can't tell whether they fit goes by the screen. */
@supports not (container-type: scroll-state) {
  @media (max-height: 599px) { .scroller { pointer-events: auto } }
}

.day {
  font-size: 0.75rem;
  font-weight: 700;
  letter-spacing: 0.1em;
  text-transform: uppercase;
  color: #b01f2e;
}

h2 { font: 700 1.6rem/1.1 var(--font-heading) }
footer { display: flex; align-items: center; justify-content: space-between }
button { pointer-events: auto }
.dismiss { position: absolute; top: 0.3rem; right: 0.4rem }

.prompt {
  padding: 0.6rem;
  border-radius: 0.6rem;
  background: var(--gold);
  font-weight: 700;
  text-align: center;
}

kbd {
  display: inline-block;
  width: 1.6rem;
  margin: 0 1px;
  padding: 0;
  border: 0;
  background: var(--ink);
  color: var(--paper);
  font: 700 0.95rem/1.6rem var(--font-sans);
}

.touch { display: none }

@media (pointer: coarse) {
  .keys { display: none }
  .touch { display: block }
}

@media (max-width: 699px), (max-height: 499px) {
  .briefing { --level: 50cqh; gap: 0.3rem; padding: 0.7rem 0.9rem; font-size: 0.85rem }
  h2 { font-size: 1.15rem }
  .prompt { padding: 0.3rem }
}

@media (max-height: 499px) and (orientation: landscape) {
  .briefing { --room-above: 0.19rem }
}

/* Half of one of these screens is too narrow to read in. */
@media (max-width: 699px) and (orientation: portrait),
  (max-width: 399px),
  (max-width: 499px) and (max-height: 319px) {
  .briefing { left: 50%; width: calc(100% - 1.2rem) }
  .day { display: none }
}

/* Upright, the roster has a row of its own above the buttons. */
@media (max-width: 699px) and (orientation: portrait) {
  .briefing { --level: calc(100cqh + 2.9rem); --share: 100%; --room-below: 6.1rem }
  .briefing.above { --level: 0.3rem; --share: 0%; --room-above: -0.3rem }
}

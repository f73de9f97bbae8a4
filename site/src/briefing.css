/* The card keeps to the half of the map that the guide isn't in. A press goes through it. */
.briefing {
  position: absolute;
  top: 45%;
  left: var(--middle, 74%);
  translate: -50% -50%;
  display: grid;
  gap: 0.55rem;
  box-sizing: border-box;
  width: min(23rem, 48%);
  padding: 1.2rem 1.4rem;
  border-radius: 1.1rem;
  background: var(--paper);
  color: var(--ink);
  box-shadow: 0 0.6rem 2rem #241b3566;
  pointer-events: none;
}

.briefing.west { --middle: 26% }
.briefing > * { margin: 0 }

.day {
  font-size: 0.75rem;
  font-weight: 700;
  letter-spacing: 0.1em;
  text-transform: uppercase;
  color: #b01f2e;
}

h2 { font: 700 1.6rem/1.1 var(--font-heading) }
footer { display: flex; align-items: center; justify-content: space-between }
button { pointer-events: auto }
.dismiss { position: absolute; top: 0.3rem; right: 0.4rem }

.prompt {
  padding: 0.6rem;
  border-radius: 0.6rem;
  background: var(--gold);
  font-weight: 700;
  text-align: center;
}

kbd {
  display: inline-block;
  width: 1.6rem;
  margin: 0 1px;
  padding: 0;
  border: 0;
  background: var(--ink);
  color: var(--paper);
  font: 700 0.95rem/1.6rem var(--font-sans);
}

.touch { display: none }

@media (pointer: coarse) {
  .keys { display: none }
  .touch { display: block }
}

@media (max-width: 699px), (max-height: 499px) {
  .briefing { top: 50%; gap: 0.3rem; padding: 0.7rem 0.9rem; font-size: 0.85rem }
  h2 { font-size: 1.15rem }
  .prompt { padding: 0.3rem }
}

@media (max-width: 699px) and (orientation: portrait) {
  .briefing { top: auto; bottom: -2.9rem; left: 50%; translate: -50% 0; width: calc(100% - 1.2rem) }
  .briefing.above { top: 0.3rem; bottom: auto }
  .day { display: none }
}

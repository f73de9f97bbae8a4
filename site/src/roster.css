.roster { display: flex; gap: 0.5rem; min-width: 0; overflow-x: auto; scrollbar-width: thin }

.line {
  flex: none;
  padding: 0.2rem 0.5rem;
  border: 2px solid #d92b3a;
  border-radius: 0.8rem;
  background: #ffffff12;
}

.line.stranded { border: 2px dashed #a99cc4; background: none }

.line h2 {
  margin: 0;
  font: 600 0.72rem/1.4 var(--font-sans);
  color: var(--dim);
  white-space: nowrap;
}

.line ol { display: flex; margin: 0; padding: 0; list-style: none }

.person {
  position: relative;
  display: grid;
  justify-items: center;
  width: 2.9rem;
  margin: 0;
  transition: margin 0.15s;
}

.person > svg, .portrait { width: 2.5rem; height: 2.5rem }
.name { font-size: 0.72rem; line-height: 1.3 }

.person.cut { margin-left: 1.4rem; color: var(--good) }
.person.wanders { color: var(--bad) }

.person > .scissors {
  position: absolute;
  top: 0.6rem;
  left: -1.35rem;
  width: 1.3rem;
  height: 1.3rem;
  rotate: -90deg;
}

@media (max-width: 699px), (max-height: 499px) {
  .roster { gap: 0.3rem; overflow: hidden }
  .line { position: relative; flex: 0 1 auto; min-width: 2.2rem; padding: 0.2rem 0.25rem }
  .line h2, .name { position: absolute; clip-path: inset(50%) }
  .person { width: 1.7rem; min-width: 0; justify-content: center }
  .person > svg, .portrait { width: 1.8rem; height: 1.8rem }
  .person.cut { margin-left: 1rem }
  .person > .scissors { top: 0.35rem; left: -1.05rem; width: 1rem; height: 1rem }
}

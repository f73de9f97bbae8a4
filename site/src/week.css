.days {
  display: grid;
  grid-template-columns: repeat(auto-fill, minmax(min(11rem, 44%), 1fr));
  gap: 0.8rem;
}

.day {
  --star-size: 1.1rem;
  display: grid;
  grid-template-columns: minmax(0, 1fr);
  gap: 0;
  align-content: start;
  height: auto;
  padding: 0.5rem;
  border: 2px solid transparent;
  border-radius: 0.8rem;
  background: #f3ead8;
  text-align: start;
}

.day:hover { background: var(--gold) }
.day[aria-current="true"] { border-color: var(--ink) }
.day .drawing { width: 100%; height: auto; margin-bottom: 0.4rem; border-radius: 0.4rem }
.heading { display: flex; flex-wrap: wrap; align-items: center; justify-content: space-between }

/* Sunday takes two columns, so that its field is always beside its card. */
.sunday { grid-column: span 2; display: grid; grid-template-columns: subgrid }

.tour-field { display: grid; gap: 0.5rem; align-content: end; text-align: start }

/* An iPhone would zoom in on a field with smaller text. */
.tour-field input { min-width: 0; font-size: 16px }
.tour-field p { margin: 0; color: #b01f2e }

@media (max-width: 699px) {
  .day { font-size: 0.85rem }
  .heading { display: grid; justify-items: start }
}

.days {
  display: grid;
  grid-template-columns: repeat(auto-fill, minmax(min(14rem, 44%), 1fr));
  gap: 0.8rem;
}

.day {
  --star-size: 1.1rem;
  display: grid;
  grid-template-columns: minmax(0, 1fr);
  gap: 0;
  align-content: start;
  height: auto;
  padding: 0.5rem;
  border: 2px solid transparent;
  border-radius: 0.8rem;
  background: #f3ead8;
  text-align: start;
}

.day:hover { background: var(--gold) }
.day[aria-current="true"] { border-color: var(--ink) }
.day .drawing { width: 100%; height: auto; margin-bottom: 0.4rem; border-radius: 0.4rem }
.heading { display: flex; flex-wrap: wrap; align-items: center; justify-content: space-between }

@media (max-width: 699px) {
  .day { font-size: 0.85rem }
  .heading { display: grid; justify-items: start }
}

.tour-number { font-weight: 700; color: #b01f2e }
.time { font: 700 2.2rem/1.1 var(--font-heading) }

.stars {
  display: inline-flex;
  justify-content: center;
  gap: 0.08em;
  font-size: var(--star-size, 3.2rem);
}

.earned, .unearned { width: 1em; height: 1em; stroke-width: 1.3 }
.earned { fill: #ffc533; color: #8a6414 }
.unearned { color: #b3a68f }

.missing { display: grid; gap: 0.5rem; margin: 0; padding: 0; list-style: none; text-align: start }
.missing:empty { display: none }

.missing li {
  display: flex;
  align-items: center;
  gap: 0.75rem;
  margin: 0;
  padding: 0.4rem 0.75rem;
  border-radius: 0.7rem;
  background: #f3ead8;
}

.missing span { display: grid }

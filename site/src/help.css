h2 { outline: none }

.rules {
  display: grid;
  grid-template-columns: repeat(auto-fit, minmax(min(18rem, 100%), 1fr));
  gap: 0.7rem;
  text-align: start;
}

.rules section { padding: 0.8rem 1rem; border-radius: 0.8rem; background: #f3ead8 }

.rules h3 {
  display: flex;
  align-items: center;
  gap: 0.5rem;
  margin: 0 0 0.3rem;
  font-size: 1.05rem;
  color: #b01f2e;
}

.rules p { margin: 0; color: var(--ink) }

.keys { justify-self: center; width: min(22rem, 100%); text-align: start }

@media (pointer: coarse) {
  .keys { display: none }
}

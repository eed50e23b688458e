.shortfall {
  display: grid;
  gap: 0.75rem;
  padding: 1.25rem;
  border-radius: 1rem;
  background: var(--short);
  color: #fff;
  font-size: 1.05rem;
}

h2 { color: inherit; font-size: 2rem }
button.large { border-color: #fff; background: #fff; color: var(--short) }

.pools { display: grid; grid-template-columns: minmax(0, 1fr); gap: 0.75rem }
.heading { display: flex; align-items: center; justify-content: space-between; margin-block: -0.5rem }
.heading button { min-height: 2.75rem; font-weight: 700 }

.pool { padding: 0.9rem 1rem; border: 2px solid var(--ink); border-radius: 1rem }
header { display: flex; align-items: start; justify-content: space-between; gap: 0.5rem }
header button { flex: none }
button.add { border-style: dashed }

.result {
  --tone: var(--deep);
  display: grid;
  grid-template-columns: auto 1fr;
  align-items: center;
  gap: 0.5rem 1rem;
  margin-top: 0.6rem;
}

.result.met { --tone: var(--met) }

.size {
  display: grid;
  min-width: 6.75rem;
  padding: 0.4rem 0.5rem;
  border-radius: 0.75rem;
  background: var(--tone);
  color: #fff;
  font-size: 0.85rem;
  font-weight: 700;
  text-align: center;
  white-space: nowrap;
  print-color-adjust: exact;
}

.size strong { font-size: 3.75rem; font-weight: 800; letter-spacing: -0.03em; line-height: 1 }
.facts { display: grid; line-height: 1.4 }
.verdict { color: var(--tone); font-size: 1.1rem; font-weight: 800 }
.reason { grid-column: 1 / -1; font-size: 1.05rem; line-height: 1.35 }
.no-size { margin-top: 0.6rem; color: var(--short); font-weight: 700 }

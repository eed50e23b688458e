.pools { display: grid; grid-template-columns: minmax(0, 1fr); gap: 0.75rem }

.heading {
  display: flex;
  align-items: center;
  justify-content: space-between;
  margin-block: -0.5rem;
}

.assumes { color: var(--soft-ink); line-height: 1.35 }
.heading button { min-height: var(--thumb); color: var(--deep); font-weight: 700 }

/* A sortable row has no box of its own here, and its handle sits in the corner of the card. */
.pools :global(.sortable) { gap: 0.75rem }

.pools :global(.sortable-row) {
  position: relative;
  display: block;
  padding: 0;
  border: 0;
  border-radius: 1rem;
}

.pools :global(.sortable-handle) {
  position: absolute;
  top: 0.8rem;
  left: 0.2rem;
  width: var(--thumb);
  height: var(--thumb);
  margin: 0;
  padding: calc(var(--thumb) / 2 - 9px) calc(var(--thumb) / 2 - 6px);
  color: var(--ink);
}

.pool {
  padding: 0.6rem 1rem 0.9rem;
  border: 2px solid var(--ink);
  border-radius: 1rem;
  color: var(--ink);
}

header {
  display: flex;
  align-items: center;
  justify-content: space-between;
  gap: 0.5rem;
  padding-left: 1.9rem;
}

h3 { font-size: 1.35rem }
.asked, .today { display: block; font-size: 1rem }
.today b { color: var(--ink) }
header button { flex: none }
button.add { border-style: dashed }

.result {
  --tone: var(--deep);
  display: grid;
  grid-template-columns: auto 1fr;
  align-items: center;
  gap: 0.5rem 1rem;
  margin-top: 0.6rem;
}

.result.met { --tone: var(--met) }

.size {
  display: grid;
  min-width: 6.75rem;
  padding: 0.4rem 0.5rem;
  border-radius: 0.75rem;
  background: var(--tone);
  color: #fff;
  font-size: 0.85rem;
  font-weight: 700;
  text-align: center;
  white-space: nowrap;
  print-color-adjust: exact;
}

.size strong { font-size: 3.75rem; font-weight: 800; letter-spacing: -0.03em; line-height: 1 }
.size.long strong { font-size: 2.6rem }
.facts { display: grid; line-height: 1.4 }
.verdict { color: var(--tone); font-size: 1.1rem; font-weight: 800 }
.reason { grid-column: 1 / -1; font-size: 1.05rem; line-height: 1.35 }
.room { grid-column: 1 / -1; font-weight: 700; line-height: 1.35 }
.no-size { margin-top: 0.6rem; color: var(--short); font-weight: 700 }

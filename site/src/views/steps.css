.rollout, ol, .method { display: grid; grid-template-columns: minmax(0, 1fr); gap: 0.75rem }
.rollout { scroll-margin-top: 0.75rem }
.to-rollout { margin-bottom: -1.25rem }
.pools-today, .remark, li { font-size: 1.05rem; line-height: 1.35 }
.pools-today, .settled, .outage { font-weight: 700 }
.over, .warned { color: var(--short) }
.caution { font-size: 1rem; line-height: 1.25 }
.settled { color: var(--met) }

ol { margin: 0; padding: 0; list-style: none }

li {
  display: grid;
  grid-template-columns: auto minmax(0, 1fr);
  gap: 0.6rem;
  margin: 0;
  padding: 0.75rem;
  border: 2px solid var(--ink);
  border-radius: 1rem;
}

li > :nth-child(n + 3) { grid-column: 1 / -1 }
b { font-weight: 800 }
.number { color: var(--deep) }
.unbroken { white-space: nowrap }

.outage {
  padding: 0.4rem 0.7rem;
  border-radius: 0.6rem;
  background: var(--short);
  color: #fff;
  print-color-adjust: exact;
}

.method { color: var(--soft-ink) }

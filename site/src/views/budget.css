ul, ol { margin: 0; padding: 0; list-style: none }
li { margin: 0 }

.bar {
  display: flex;
  grid-column: 1 / -1;
  height: 1.4rem;
  overflow: hidden;
  border: 2px solid var(--ink);
  border-radius: 0.5rem;
  print-color-adjust: exact;
}

.running { background: var(--deep) }
.doubled { background: var(--reserve) }

.budget { display: grid; gap: 0.35rem }

.budget ul {
  display: flex;
  flex-wrap: wrap;
  justify-content: space-between;
  gap: 0 0.5rem;
  font-size: 0.9rem;
}

.budget b { font-size: 1.05rem }

.budget i {
  display: inline-block;
  width: 0.8rem;
  height: 0.8rem;
  margin-right: 0.25rem;
  border: 1px solid var(--ink);
  border-radius: 2px;
}

.deployments, .deployments ol { display: grid; gap: 0.75rem }

.deployments li {
  display: grid;
  grid-template-columns: 1fr auto;
  gap: 0.1rem 1rem;
  overflow-wrap: anywhere;
}

@media (prefers-reduced-motion: no-preference) {
  .bar div { transition: width 350ms ease-out }
}

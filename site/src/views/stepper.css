/* These are the controls that are used most, so they grow with the screen. */
.stepper {
  --stepper-size: clamp(var(--thumb), 14vw, 3.25rem);
  display: flex;
  align-items: center;
  gap: 0.3rem;
}

.words { display: grid; flex: 1; min-width: 0; line-height: 1.2 }
strong { font-size: 1.05rem; font-weight: 800 }
.pending { color: var(--short); font-weight: 700 }

button, .digits {
  flex: none;
  height: var(--stepper-size);
  padding: 0;
  border: 2px solid var(--ink);
}

button { width: var(--stepper-size); background: var(--ink); color: #fff }
button:active { background: var(--water) }
button :global(svg) { width: 1.5rem; height: 1.5rem; stroke-width: 3 }

.digits {
  width: 4.75rem;
  color: var(--ink);
  font-size: 1.55rem;
  font-weight: 800;
  text-align: center;
}

.digits.long { font-size: 1.05rem }

.rules { padding: 1.25rem; border-radius: 1rem; background: var(--mist) }
ol { display: grid; gap: 1rem; margin: 1rem 0 0; padding-left: 1.5rem }
li::marker { color: var(--deep); font-size: 1.1rem; font-weight: 800 }
h3 { margin-bottom: 0.2rem; color: var(--deep); font-size: 1.1rem }

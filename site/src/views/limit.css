/* On a phone this stays at the bottom of the screen, where a thumb rests. */
.limit {
  position: fixed;
  inset: auto 0 0;
  z-index: 5;
  padding: 0.6rem max(1rem, 50% - 19rem) 0.5rem;
  border-top: 2px solid var(--ink);
  background: #fff;
}

.marks { display: flex; justify-content: space-between; gap: 1rem; line-height: 1.2 }
.marks b { color: var(--ink) }

input {
  display: block;
  width: 100%;
  height: var(--thumb);
  margin: 0;
  appearance: none;
  cursor: pointer;
  touch-action: pan-y;
  background: linear-gradient(
      to right,
      var(--short) var(--minimums),
      var(--water) 0 var(--everything),
      var(--met) 0
    )
    center / 100% 0.6rem no-repeat;
}

/* A browser drops a whole rule that names another's thumb, so these two can't be joined. */
input::-webkit-slider-thumb {
  appearance: none;
  width: 2.1rem;
  height: 2.1rem;
  border: 4px solid var(--ink);
  border-radius: 50%;
  background: #fff;
}

input::-moz-range-thumb {
  width: 1.6rem;
  height: 1.6rem;
  border: 4px solid var(--ink);
  border-radius: 50%;
  background: #fff;
}

@media (min-width: 60rem), (max-height: 28rem), print {
  .limit { position: static; padding: 1rem; border: 2px solid var(--ink); border-radius: 1rem }
}

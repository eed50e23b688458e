.vessels { --stage: var(--vessel-height, 9.5rem); display: grid; gap: 0.5rem }

figcaption b {
  display: flex;
  align-items: center;
  gap: 0.5rem;
  font-size: 1.1rem;
  font-weight: 800;
}

.level::before { content: ""; width: 1.6rem; border-top: 3px dashed var(--ink) }
.full { color: var(--met) }

.scroller { container-type: inline-size; overflow-x: auto; scroll-snap-type: x mandatory }

.rack {
  position: relative;
  display: flex;
  align-items: start;
  gap: 0.3rem;
  min-width: min-content;
  padding-top: 4px;
}

/* This is the pipe that joins the vessels. */
.rack::before {
  content: "";
  position: absolute;
  inset: calc(var(--stage) + 9px) 0 auto;
  height: 7px;
  border-radius: 4px;
  background: var(--deep);
}

.vessel {
  display: block;
  padding: 0;
  flex: 1 0 auto;
  width: calc(min(var(--least-width), 100cqw / var(--in-sight)) - 0.3rem);
  color: var(--deep);
  line-height: 1.2;
  text-align: center;
  white-space: normal;
}

.crowded .rack { gap: 0 }

.crowded .vessel {
  width: calc(100cqw / var(--in-sight));
  padding-inline: 0.1rem;
  scroll-snap-align: start;
}

.more { display: flex }
.onward { margin-left: auto }

.vessel.met { color: var(--met) }
.vessel > span { display: block }

.stage {
  position: relative;
  height: var(--stage);
  margin: 0 0.15rem 1rem;
  print-color-adjust: exact;
}

.stage::after {
  content: "";
  position: absolute;
  inset: 100% calc(50% - 5px) -7px;
  background: var(--deep);
}

.stage > span { position: absolute; inset: auto 0 0; border-radius: 0 0 0.5rem 0.5rem }

.glass { z-index: 1; border: 3px solid var(--ink); border-top: 0; background: #1f86f01a }
.glass.endless { mask-image: linear-gradient(transparent, #000 25%) }
.water { background: linear-gradient(#5cb8ff, var(--water)) }
.floor { background: var(--deep) }

/* A full vessel has a lid, and the water in the others ripples. */
.met .glass { border-top: 5px solid var(--met) }

.vessel:not(.met) .water::before {
  content: "";
  position: absolute;
  inset: -3px 0 auto;
  height: 4px;
  background: radial-gradient(9px 4px at 50% 100%, #5cb8ff 88%, transparent) 0 0 / 16px 4px;
}

.gauge {
  position: absolute;
  inset: 4px 0 auto;
  z-index: 2;
  height: var(--stage);
  pointer-events: none;
}

.waterline { position: absolute; inset: auto 0 0; border-top: 2px dashed var(--ink) }

.figure { font-size: 0.85rem; font-weight: 700 }
.figure b { font-size: 1.6rem; font-weight: 800 }
.figure.long b { font-size: 1.3rem }

.name {
  color: var(--ink);
  font-size: 0.85rem;
  font-weight: 700;
  letter-spacing: -0.02em;
  overflow-wrap: anywhere;
}

.legend { display: flex; flex-wrap: wrap; justify-content: center; gap: 0 0.9rem }
.legend small { display: flex; align-items: center; gap: 0.3rem; font-size: 0.85rem }
.legend i { width: 0.8rem; height: 0.8rem; border-radius: 2px }
.needs { background: var(--deep) }
.gets { background: var(--water) }
.likes { border: 2px solid var(--ink); border-top: 0; background: var(--mist) }

@media (prefers-reduced-motion: no-preference) {
  .stage > span, .waterline { transition: height 350ms ease-out }
  .water { animation: pour 900ms ease-out }
  .water::before { animation: ripple 1.5s linear 3 }
}

@keyframes pour { from { height: 0 } }
@keyframes ripple { to { background-position: 32px 0 } }

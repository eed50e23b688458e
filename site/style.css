@import "stet/look";

@palette { color: #0a4fc2 }

/* Dark ink on white is what survives sunlight, so the page stays light, and has no pale text. */
:root {
  --font-size: 1rem;
  --radius: 12px;
  --ink: #071a33;
  --soft-ink: #33445c;
  --line: #b9c6d8;
  --water: #1f86f0;
  --deep: #0a3d91;
  --mist: #e8f3ff;
  --met: #075c36;
  --short: #a30f1c;
  --reserve: repeating-linear-gradient(135deg, #ffc53d 0 6px, #a86400 6px 8px);

  /* No control is smaller than this either way. It's 44 pixels. */
  --thumb: 2.75rem;

  /* This keeps whatever has the focus from hiding behind the limit's control. */
  scroll-padding-bottom: 10rem;
}

body {
  background: #fff;
  color: var(--ink);
  font-variant-numeric: tabular-nums;
}

h1, h2, h3, p, figure { margin: 0 }
h1, h2, h3 { font-weight: 800; line-height: 1.15 }
h2 { font-size: 1.35rem }
h3 { font-size: 1.2rem }
h3, p { overflow-wrap: anywhere }
small { color: var(--soft-ink); font-size: 0.9rem }

/* Quick taps on a button would otherwise zoom the page. */
button { touch-action: manipulation }

button.large {
  min-height: 3rem;
  padding-inline: 1rem;
  border: 2px solid var(--ink);
  font-size: 1rem;
  font-weight: 700;
}

button.large:where(:not(.primary)) { background: #fff; color: var(--ink) }
button.large.primary { border-color: var(--deep); background: var(--deep) }

.confirm p { color: var(--ink) }
.confirm p + p { margin-top: 0.5rem }
.confirm-buttons button { min-height: 3rem }
.confirm-buttons .danger { border-color: var(--short); background: var(--short); color: #fff }

/* Toasts, and Stet's notice of a failed save, share the top right corner, clear of the controls. */
:root {
  --corner-top: 4rem;
  --corner-side: 1rem;
  --corner-width: min(100vw - 2 * var(--corner-side), 26rem);

  /* This is how much of the corner the notice takes while it shows. The toasts go below that. */
  --notice-space: 5rem;
  --corner-taken: 0rem;
}

.toasts {
  --toasts-inset: calc(var(--corner-top) + var(--corner-taken)) var(--corner-side) auto auto;
  width: var(--corner-width);
}

:root:has(#notices p) { --corner-taken: var(--notice-space) }

/* A new toast goes below the others, so that none of them moves. */
.toasts:popover-open { display: flex; flex-direction: column-reverse }
.toast { width: 100%; border: 2px solid var(--ink); font-size: 1rem; font-weight: 700 }
.toast button { flex: none; min-width: var(--thumb); min-height: var(--thumb); color: var(--ink) }
.toast kbd { display: none }

#notices {
  inset: var(--corner-top) var(--corner-side) auto auto;
  width: var(--corner-width);
  margin: 0;
  padding: 0;
}

#notices button {
  flex: none;
  min-width: var(--thumb);
  min-height: var(--thumb);
  margin: 0;
  padding: 0 0.4rem;
}

/* Stet moves the notice into an open sheet. It goes higher there, to clear the sheet's numbers. */
.editor #notices { top: 0.5rem }

#notices p {
  display: flex;
  align-items: center;
  justify-content: space-between;
  gap: 0.25rem;
  margin: 0;
  padding: 0.3rem 0.2rem 0.3rem 0.7rem;
  border: 2px solid var(--ink);
  border-radius: inherit;
  background: #fff1c7;
  color: var(--ink);
  font-size: 1rem;
  font-weight: 700;
  line-height: 1.25;
}

/* Here the limit's control is at the top, and the sheet's controls can reach the top right. So the
   notice leaves the corner to the toasts. */
@media (min-width: 60rem), (max-height: 28rem) {
  :root { --notice-space: 0rem }
  #notices { inset: auto auto 0.5rem var(--corner-side) }
  .editor #notices { bottom: auto; max-width: 50vw }
}

:root:has(:modal) { overflow: hidden }

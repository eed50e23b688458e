/* The widths of the page and its columns come from layout.stet, since the vessels need them too. */

/* The padding at the bottom keeps the end of the page clear of the limit's control. */
.page {
  max-width: var(--one-column-width);
  margin-inline: auto;
  padding: 0.75rem var(--one-column-padding) 11rem;
  color: var(--ink);
}

header {
  display: grid;
  grid-template-columns: 1fr auto;
  align-items: center;
  gap: 0.2rem;
  margin-bottom: 1rem;
}

header p { grid-column: 1 / -1; color: var(--soft-ink); font-size: 0.95rem }
h1 { display: flex; align-items: center; gap: 0.4rem; color: var(--deep); font-size: 1.7rem }
.history { display: flex; gap: 0.4rem }
.history button { min-width: var(--thumb); min-height: var(--thumb); padding-inline: 0.7rem }

main, .overview, .details {
  display: grid;
  grid-template-columns: minmax(0, 1fr);
  align-items: start;
}

main, .overview { gap: 1.25rem }
.details { gap: 2.5rem }

@media (max-width: 22rem) {
  h1 { font-size: 1.35rem }
}

/* This is `two_columns_from` in layout.stet, and layout.tests checks that they agree. */
@media (min-width: 60rem) {
  .page { max-width: var(--two-columns-width); padding: 1.5rem var(--two-columns-padding) 4rem }
  header { margin-bottom: 1.5rem }
  h1 { font-size: 2.1rem }
  main { grid-template-columns: repeat(2, minmax(0, 1fr)); gap: var(--between-columns) }
  .overview { --vessel-height: clamp(9rem, 100vh - 38rem, 20rem) }
}

@media (min-width: 60rem) and (min-height: 44rem) {
  .overview { position: sticky; top: 1rem }
}

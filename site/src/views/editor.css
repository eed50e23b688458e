/* A Sheet sets its own size and place, which only `!important` overrides. */
.editor {
  width: min(100%, 30rem) !important;
  max-height: 96dvh;
  margin-inline: auto !important;
  padding: 1rem 1rem 0;
  border-radius: 1.25rem 1.25rem 0 0;
  background: #fff;
  color: var(--ink);
}

.parts, .numbers { display: grid; grid-template-columns: minmax(0, 1fr); gap: 0.5rem }
.numbers { padding-top: 0.75rem; border-top: 1px solid var(--line) }
.name { height: 3rem; border: 2px solid var(--ink); font-size: 1.3rem; font-weight: 800 }
.effect { padding: 0.4rem 0.7rem; border-radius: 0.6rem; background: #fff1c7 }
.effect p { font-weight: 700 }
.effect ul { margin: 0; padding: 0; list-style: none }

.effect li {
  display: flex;
  align-items: baseline;
  justify-content: space-between;
  gap: 0.75rem;
  margin: 0;
  border-top: 1px solid #e3cd8a;
  overflow-wrap: anywhere;
}

.effect .sizes { white-space: nowrap }

footer { display: grid; grid-template-columns: 1fr 2fr; gap: 1rem; padding-block: 1rem }
button.remove { border-color: var(--short); color: var(--short) }

/* If the sheet has to scroll, it's the words that do. */
@media (min-height: 30rem) {
  .controls { position: sticky; bottom: 0; background: #fff }
}

/* A short screen needs the space for the words. */
@media (max-height: 44rem) {
  .numbers { gap: 0.25rem; padding-top: 0.4rem }
  footer { padding-block: 0.5rem }
}

/* On a wide screen, the vessels stay in sight beside the sheet. */
@media (min-width: 60rem) {
  .editor {
    margin-inline: calc(50% + 1rem) auto !important;
    width: min(50% - 2.5rem, 36.5rem) !important;
  }

  .editor::backdrop { background: #071a3333; backdrop-filter: none }
}

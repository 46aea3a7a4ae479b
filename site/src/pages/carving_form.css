.segmented { justify-self: start; padding: 0; border: 1px solid var(--red); background: none }
.segmented button { min-height: 2.8rem; padding-inline: 1.4rem; background: none; box-shadow: none; font-size: 1.05rem; color: var(--red) }
.segmented [aria-pressed=true] { background: #8c231c26; font-weight: 700 }

/* The fields share one grid, so that a query about either has the whole width. */
.carving-fields { display: grid; grid-template-columns: 1fr 2fr; column-gap: 1rem }
.carving-fields.waste { grid-template-columns: 1fr }
.carving-fields :global(.field) { display: contents }
.carving-fields :global(label) { grid-row: 1 }
.carving-fields :global(.ruled) { grid-row: 2 }
.carving-fields :global(.query) { grid-column: 1 / -1 }

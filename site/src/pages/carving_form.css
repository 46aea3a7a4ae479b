.segmented { justify-self: start; padding: 0; border: 1px solid var(--red); background: none }
.segmented button { min-height: 2.8rem; padding-inline: 1.4rem; background: none; box-shadow: none; font-size: 1.05rem; color: var(--red) }
.segmented [aria-pressed=true] { background: #8c231c26; font-weight: 700 }

.carving-fields { display: grid; grid-template-columns: 1fr 2fr; gap: 1rem }
.carving-fields > :global(:only-child) { grid-column: 1 / -1 }

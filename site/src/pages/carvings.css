.carvings {
  --border: var(--rule);
  display: grid;
  grid-template-columns: minmax(0, 1fr);
  gap: .8rem;
  padding-block: .9rem 1.1rem;
  border-block: 1px solid var(--rule);
}

.left-over { font-size: 1.15rem; font-style: italic; color: var(--pen) }
.carvings :global(:is(table, tr, th, td)) { background: none }
.link { min-height: 2.4rem; font-size: .95rem; text-decoration: underline; white-space: nowrap }

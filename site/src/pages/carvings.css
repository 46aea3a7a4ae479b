.carvings {
  --background: #0000;
  --card: #0000;
  --border: var(--rule);
  display: grid;
  grid-template-columns: minmax(0, 1fr);
  gap: .8rem;
  padding-block: .9rem 1.1rem;
  border-block: 1px solid var(--rule);
}

.left-over { font-size: 1.15rem; font-style: italic; color: var(--pen) }
.link { min-height: 2.4rem; font-size: .95rem; text-decoration: underline }

.running-head {
  display: flex;
  align-items: end;
  gap: 0 1.2rem;
  padding-inline: 1.4rem;
  color: var(--paper);
  scroll-margin-top: 12rem; /* A new stage scrolls to here, and mustn't hide the ribbons above. */
}

h1 { min-width: 0; margin-left: auto; padding-bottom: .45rem; font-size: 1.25rem; font-style: italic; overflow-wrap: anywhere }
.running-head .link { flex: none; min-height: 2.5rem; font-size: 1rem; text-decoration: underline; color: #d8c7a2 }

.practice-mark {
  flex: none;
  margin-bottom: .5rem;
  padding: .15rem .5rem;
  border: 1px solid;
  border-radius: 3px;
  background: #b9c8b3;
  font: var(--label);
  letter-spacing: .08em;
  text-transform: uppercase;
  color: var(--ink);
}

@media screen and (width < 56rem) {
  .running-head { flex-wrap: wrap; padding-inline: .5rem }
  h1 { flex: 1 }

  /* The drawing goes above the instructions, so that she sees it shrink after each weighing. */
  .leaf.right { display: contents }
  .leaf.right > :global(figure) { order: -1; padding: 1rem 1.1rem 0 }
  .leaf.right > :global(section) { padding: 0 1.1rem 1.4rem }
}

@media print {
  .running-head { color: var(--ink) }
}

.practice-scale {
  display: flex;
  flex-wrap: wrap;
  align-items: center;
  justify-content: space-between;
  gap: .4rem .6rem;
  padding: .55rem .7rem .55rem .9rem;
  border: 1.5px solid var(--ink);
  border-radius: 10px;
  background: #b9c8b3;
  font-size: 1rem;
  font-style: italic;
}

.display {
  padding: .3rem .6rem;
  border-radius: 4px;
  background: #23291f;
  font: 700 1.25rem/1.3 "Courier New", monospace;
  color: #d9efb0;
}

button { min-height: 2.5rem; border: 1px solid var(--ink); background: #fffaf0; font-size: 1rem }

@media (width < 30rem) {
  p:first-child { width: 100% }
}

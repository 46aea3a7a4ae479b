.ribbons { display: flex; flex-wrap: wrap; justify-content: end; gap: .5rem; margin-bottom: .8rem }

.ribbon {
  align-self: start;
  max-width: 100%;
  height: auto;
  min-height: 2.5rem;
  padding: .3rem 2rem .3rem 1rem;
  border: 0;
  border-radius: 0;
  clip-path: polygon(0 0, 100% 0, calc(100% - .9rem) 50%, 100% 100%, 0 100%);
  background: #a52f26;
  font-size: 1rem;
  font-variant-numeric: lining-nums tabular-nums;
  white-space: normal;
  overflow-wrap: anywhere;
  color: #fffaf0;
}

.ribbon span { white-space: nowrap }
.ribbon.due { background: #f0c75a; font-weight: 700; color: var(--ink) }
.ribbon:focus-visible { outline: 2px solid currentcolor; outline-offset: -5px }

.method { display: grid; gap: .55rem; margin: 0; padding-left: 1.5rem; line-height: 1.4 }
.method li { margin: 0; padding-left: .3rem }
.method li::marker { font-size: 1.2rem; font-style: italic; color: var(--red) }

.pencilled {
  order: 1;
  max-width: 20rem;
  margin-top: auto;
  padding-top: .5rem;
  font: italic 1.05rem/1.3 "Bradley Hand", "Segoe Print", var(--font-sans);
  color: #67625a;
  rotate: -2deg;
}

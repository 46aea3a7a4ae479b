.method { display: grid; gap: .55rem; margin: 0; padding-left: 1.5rem; line-height: 1.4 }
.method li { margin: 0; padding-left: .3rem }
.method li::marker { font-size: 1.2rem; font-style: italic; color: var(--red) }

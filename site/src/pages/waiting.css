.countdown { display: grid; grid-template-columns: auto 1fr; align-items: center; gap: .4rem 1.4rem; outline: 0 }
.digits { font-size: clamp(2.4rem, 4vw, 3.2rem); line-height: 1; font-variant-numeric: lining-nums tabular-nums }
.state { font-style: italic; line-height: 1.3; color: var(--faded) }
.state strong { color: var(--red) }
.row { grid-column: 1 / -1; gap: 0 1.2rem }
.link { min-height: 2.4rem; font-size: 1rem; text-decoration: underline; white-space: nowrap }

.margin { grid-column: 1 / -1; display: flex; align-items: center; gap: .8rem }
.margin label { flex: none; font: var(--label); letter-spacing: .12em; text-transform: uppercase; color: var(--faded) }
.margin input { flex: 1; min-width: 0; height: 2.2rem; accent-color: var(--red) }
.margin span { width: 3.1rem; font-size: 1.6rem; font-style: italic; text-align: right; color: var(--pen) }

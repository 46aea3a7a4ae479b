.running-head { display: flex; align-items: end; gap: 0 1.2rem; padding-inline: 1.4rem; color: var(--paper) }
h1 { min-width: 0; margin-left: auto; padding-bottom: .45rem; font-size: 1.25rem; font-style: italic; overflow-wrap: anywhere }
.running-head .link { flex: none; min-height: 2.5rem; font-size: 1rem; text-decoration: underline; color: #d8c7a2 }

svg { flex: none; width: 7.5rem; stroke: var(--ink); stroke-linejoin: round }
.case { fill: #a9bba4; stroke-width: 1.5 }
.face, .knob { fill: #fffaf0 }
.wedge { fill: none; stroke: #b8392d; stroke-width: 34 }
line { stroke-width: .7 }

.ringing { animation: ring .16s 14 }

@keyframes ring {
  25% { rotate: 7deg }
  75% { rotate: -7deg }
}

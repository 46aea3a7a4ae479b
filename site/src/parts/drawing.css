svg { display: block; width: 100%; stroke: var(--ink); stroke-width: 2; stroke-linecap: round; stroke-linejoin: round }
text { font-size: 14px; font-style: italic; text-anchor: middle; fill: var(--faded); stroke: none }
.as-delivered { fill: #8c231c0a; stroke: var(--faded); stroke-width: 1.3; stroke-dasharray: 4 6 }

.joint { scale: var(--size); animation: shrink 1.6s .2s ease-in-out backwards; transition: scale .8s ease-in-out }

@keyframes shrink {
  from { scale: var(--size-before) }
}

.flesh { fill: color-mix(in srgb, #6b371c var(--browning), #a8343a) }
.fat { fill: color-mix(in srgb, #c8873a var(--browning), #f6e4c8) }
.rim { fill: color-mix(in srgb, #96664d var(--browning), #b0303a); stroke-width: 1 }
.eye { fill: color-mix(in srgb, #cf7c73 var(--browning), #bb3a43); stroke: none }
.marbling { fill: none; stroke: #fbe9d5; stroke-width: 1.6; opacity: .65 }
.gleam { fill: none; stroke: #fff8; stroke-width: 3 }
.hatching { fill: none; stroke-width: 1; opacity: .4 }
.twine-edge { fill: none; stroke-width: 4.6 }
.twine { fill: none; stroke: #f3e7cb; stroke-width: 2.4 }

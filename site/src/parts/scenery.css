.steel { fill: #cfd0c8 }
.dark-steel { fill: #7e807c }
.enamel { fill: #a9bba4 }
.china { fill: #fffaf0 }
.wood { fill: #dcb679 }
.handle { fill: #4a2f1d }
.rivet { fill: #e4d3a4; stroke: none }
.fine { fill: none; stroke-width: 1.1 }
.needle { stroke: var(--red); stroke-width: 2.5 }
.pattern { fill: none; stroke: #3d5f9c; stroke-width: 5; stroke-dasharray: 0 9 }
.well { fill: none; stroke: #3d5f9c; stroke-width: 1.2 }
.juices { fill: #8d4526; stroke: none; opacity: .7 }
.warmth { fill: #f9dfae }
.element { stroke: #d9622b; stroke-width: 4; stroke-dasharray: 1 6 }
.lamp { fill: #d9622b; stroke-width: 1.2 }

.flame { fill: #eb9a35; stroke: #a8431b; stroke-width: 1.3; animation: flicker .8s ease-in-out infinite alternate }
.steam { fill: none; stroke: #fff; stroke-width: 4; opacity: 0; animation: rise 3.6s linear infinite }

@keyframes flicker {
  to { scale: .9 1.18 }
}

@keyframes rise {
  35% { opacity: .85 }
  to { translate: 0 -30px }
}

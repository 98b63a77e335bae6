.timeline { display: block; width: 100%; height: 18px; overflow: visible }
path { vector-effect: non-scaling-stroke; stroke-linecap: round }
.track { stroke: var(--border); stroke-width: 2 }
.ticks { stroke: var(--gold); stroke-width: 3 }
.playhead { stroke: #fff6ea; stroke-width: 1.5; opacity: 0.8 }

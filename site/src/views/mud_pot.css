.bank { fill: color-mix(in oklab, var(--mud) 22%, #2b1c28) }
.rim { fill: color-mix(in oklab, var(--mud) 40%, #a58d8c) }
.wall { fill: color-mix(in oklab, var(--mud) 25%, var(--ink)) }
.pool { fill: color-mix(in oklab, var(--mud) 62%, var(--ink)) }
.body, .blister { fill: color-mix(in oklab, var(--mud) 80%, var(--ink)) }
.feature { fill: var(--ink) }
.lids { fill: none; stroke: var(--ink); stroke-width: 3.5; stroke-linecap: round }
.gleam { fill: none; stroke: #fff; stroke-opacity: 0.45; stroke-width: 4; stroke-linecap: round }

.bubble circle { fill: color-mix(in oklab, var(--mud) 30%, #241519cc); stroke: var(--mud); stroke-width: 3 }
.letter { fill: #fff6ea; font-size: 48px }
.singing .bubble circle { fill: var(--gold); stroke: #fff3c9; filter: drop-shadow(0 0 14px var(--gold)) }
.singing .letter { fill: var(--ink) }

.stone circle { fill: #1c131d }
.stone text { fill: var(--mud); font-size: 14px }
.stone.lit circle { fill: #fff6ea }
.stone.lit text { fill: var(--ink) }

.blister { transform-box: fill-box; transform-origin: bottom; animation: swell 2.9s ease-out infinite }

@keyframes swell {
  from { transform: scale(0) }
  75% { transform: scale(1); opacity: 1 }
  80%, to { transform: scale(1.5); opacity: 0 }
}

/* These play once for each beat. */
.singer { animation: heave 0.2s ease-out }
.bubble { animation: inflate 0.2s ease-out }
.ripple { fill: none; stroke: var(--mud); stroke-width: 2.5; opacity: 0; animation: spread 0.4s ease-out }
.drop { fill: var(--mud); opacity: 0; animation: fling 0.4s ease-out }

@keyframes heave {
  from { transform: scale(1.08, 0.8) }
  45% { transform: scale(0.95, 1.14) }
}

@keyframes inflate {
  from { transform: translateY(20px) scale(0.72) }
  55% { transform: scale(1.06) }
}

@keyframes spread {
  from { transform: scale(0.6); opacity: 0.9 }
}

@keyframes fling {
  from { transform: translateY(40px) }
  from, 60% { opacity: 1 }
}

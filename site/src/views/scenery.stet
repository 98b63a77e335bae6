// The backdrop of the basin at dusk. Nothing here depends on the game.

// Each pine's place along the ridge, and its size.
const pines: List<(Int, F64)> = [
  (14, 1.3), (46, 1.7), (80, 1.1), (108, 0.8), (322, 0.6), (343, 0.8), (556, 0.7), (576, 0.5),
  (792, 0.8), (822, 1.2), (858, 1.8), (890, 1.3),
]

pub view Scenery() {
  <defs>
    <linearGradient id="sky" x2="0" y2="1">
      <stop offset="0" stop-color="#171638"/>
      <stop offset="0.5" stop-color="#46295a"/>
      <stop offset="0.8" stop-color="#a8506a"/>
      <stop offset="1" stop-color="#f09a62"/>
    </linearGradient>
    <linearGradient id="ground" x2="0" y2="1">
      <stop offset="0" stop-color="#5b3c4c"/>
      <stop offset="1" stop-color="#241a26"/>
    </linearGradient>
    <radialGradient id="steam">
      <stop offset="0" stop-color="#ffe9e0" stop-opacity="0.4"/>
      <stop offset="1" stop-color="#ffe9e0" stop-opacity="0"/>
    </radialGradient>
  </defs>
  <rect width="900" height="215" fill="url(#sky)"/>
  for star in 1..50 {
    <circle
      class="star"
      cx={star * star * 37 % 900}
      cy={star * 53 % 125}
      r={0.6 + F64(star % 3) * 0.3}
    />
  }
  <path fill="#ffeec2" d="M846 26a22 22 0 1 0 20 33a19 19 0 0 1 -20 -33"/>
  <path
    fill="#5d3560"
    d="M0 160L70 128l45 26l50 -12l95 44l80 -14l90 20l110 -10l60 -22l60 18l95 -56l16 5l15 -6l114 62V220H0z"
  />
  <path fill="#38233f" d="M0 190Q110 170 230 197T470 200T700 196T900 184V225H0z"/>
  for (x, size) in pines key x {
    <path
      fill="#20162b"
      transform="translate({x} 212) scale({size})"
      d="M0 -52l8 17h-4l9 16h-5l9 16h-15v6h-4v-6h-15l9 -16h-5l9 -16h-4z"
    />
  }
  <path fill="url(#ground)" d="M0 212Q220 202 450 210T900 208V330H0z"/>
  <path
    class="terraces"
    d="M0 236q40 10 90 0t70 -8M0 278q50 14 96 2M20 310q50 10 110 0M750 226q60 14 150 4M806 272q50 12 94 -2M780 308q50 10 100 0M300 226q40 8 80 0M520 224q40 8 80 0"
  />
  <g transform="translate(771 130) scale(0.55)"><Steam/></g>
  <g transform="translate(62 256) scale(0.7)"><Vent/></g>
  <g transform="translate(842 250) scale(0.55)"><Vent/></g>
}

view Vent() {
  <ellipse rx="44" ry="12" fill="#755260"/>
  <ellipse rx="32" ry="7" fill="#2c1d2c"/>
  <Steam/>
}

pub view Steam() {
  for puff in 0..3 {
    <circle
      class="puff"
      cx={puff * 34 - 34}
      r="42"
      fill="url(#steam)"
      style.animation-delay="{puff * -2}s"
    />
  }
}

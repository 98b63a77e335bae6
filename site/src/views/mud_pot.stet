// One pot, drawn around the middle of its pool.
import ../lexicon { capitals }
import ../trio { Pot }
import ./scenery { Steam }

pub view MudPot(pot: Pot, at: Size, letter: u8, is_singing: Bool, pulse: Int) {
  <g class="pot" class.singing={is_singing}>
    <path class="bank" d="M-98 -2Q-100 18 -108 30Q-84 58 0 58T108 30Q100 18 98 -2z"/>
    <ellipse class="rim" rx="98" ry="31"/>
    <ellipse class="wall" rx="87" ry="25"/>
    <ellipse class="pool" cy="4" rx="83" ry="21"/>
    <Steam/>
    <Simmer/>
    <g key={pulse}>
      <Splash/>
      <Singer is_singing={is_singing}/>
      <g transform="translate(0 -130)"><Bubble letter={letter}/></g>
    </g>
    <Stones word={pot.word} lit={pot.place_at(at)}/>
  </g>
}

// Small blisters that swell in the pool whether or not the pots are playing.
view Simmer() {
  for i, (x, y) in [(-66, 6), (64, 2), (-34, 20), (46, 17)] key i {
    <path
      class="blister"
      d="M{x - 8} {y}a8 8 0 0 1 16 0q-8 3 -16 0"
      style.animation-delay="{i * -770}ms"
    />
  }
}

view Splash() {
  <ellipse class="ripple" cy="4" rx="80" ry="19"/>
  for angle in [-62, -38, 33, 57] {
    <g transform="rotate({angle})"><ellipse class="drop" cy="-86" rx="3.5" ry="5.5"/></g>
  }
}

view Singer(is_singing: Bool) {
  <g class="singer">
    <path class="body" d="M-56 6Q-42 0 -41 -26C-40 -78 40 -78 41 -26Q42 0 56 6Q0 22 -56 6z"/>
    <path class="gleam" d="M-29 -42q5 -12 17 -15"/>
    if is_singing {
      <path class="lids" d="M-22 -35q7 -9 14 0M8 -35q7 -9 14 0"/>
      <ellipse class="feature" cy="-16" rx="9" ry="12"/>
    } else {
      for x in [-15, 15] {
        <circle fill="#fff6ea" cx={x} cy="-36" r="7.5"/>
        <circle class="feature" cx={x} cy="-38.5" r="4"/>
      }
      <ellipse class="feature" cy="-17" rx="6" ry="4.5"/>
    }
  </g>
}

view Bubble(letter: u8) {
  <g class="bubble">
    <circle r="40"/>
    <path class="gleam" d="M-30 -12q5 -15 19 -19"/>
    <text class="letter" y="17">{capitals([letter])}</text>
  </g>
}

// The pot's word is set in stones along the front of its bank.
view Stones(word: Str, lit: Size) {
  for place, letter in word.bytes key place {
    x = (F64(place) - F64(word.size - 1) / 2.0) * min(25.0, 184.0 / F64(word.size))
    <g class="stone" class.lit={place == lit} transform="translate({x} {45.0 - x * x / 480.0})">
      <circle r="12"/>
      <text y="5">{capitals([letter])}</text>
    </g>
  }
}

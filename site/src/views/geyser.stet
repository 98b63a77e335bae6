// The spray that goes up behind the pots while a puzzle is solved, or a challenge is at par.
pub view Geyser() {
  <g class="geyser">
    <path class="jet" d="M-5 0Q-3 -80 -16 -140Q0 -175 16 -140Q3 -80 5 0z"/>
    for drop in 0..14 {
      <g transform="rotate({drop * 11 % 30 - 15})">
        <circle r={2 + drop % 4} style.animation-delay="{drop * -100}ms"/>
      </g>
    }
  </g>
}

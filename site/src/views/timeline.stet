// A whole cycle squeezed into one line, with a tick on some of its beats and a playhead.
pub view Timeline(cycle: Size, ticks: [Size], at: Size) {
  <svg class="timeline" viewBox="0 0 {cycle} 10" preserveAspectRatio="none" aria-hidden="true">
    <path class="track" d="M0 5H{cycle}"/>
    <path class="ticks" d={ticks.map(tick => "M{tick}.5 3v4").join("")}/>
    <path class="playhead" d="M{at}.5 0v10"/>
  </svg>
}

// The picture of the three pots on one beat.
import ../chart { Chart }
import ./geyser { Geyser }
import ./mud_pot { MudPot }
import ./scenery { Scenery }
import ./sky_words { SkyWords }

pub view Basin(chart: Chart, at: Size, pulse: Int, is_erupting: Bool) {
  live beat = chart.beats[at]
  live verb = if @beat.is_word() { "spell" } else { "show" }

  // A phone crops the sides, so all that matters lies between 120 and 780.
  <svg
    class="basin"
    viewBox="0 0 900 330"
    preserveAspectRatio="xMidYMid slice"
    role="img"
    aria-label="The pots {@verb} {@beat.text()}"
  >
    <Scenery/>
    if is_erupting {
      for x in [340, 560] { <g transform="translate({x} 228)"><Geyser/></g> }
    }
    <SkyWords chart={chart} at={at}/>
    if @beat.is_word() {
      <path class="ribbon" d="M230 132q55 -22 110 0t110 0t110 0t110 0"/>
    }
    for seat, pot in chart.trio.pots key seat {
      <g class="seat-{seat}" transform="translate({230 + 220 * seat} 262)">
        <MudPot
          pot={pot}
          at={at}
          letter={@beat.letters[seat]}
          is_singing={@beat.is_word()}
          pulse={pulse}
        />
      </g>
    }
  </svg>
}

// The whole cycle, with a column for each beat and a row for each pot.
import ../chart { Chart }
import ../lexicon { capitals }
import ../puzzle { Mark }

pub view BeatChart(chart: Chart, marks: [Mark], at: Size, on.pick: Size, on.toggle) {
  live lengths = chart.trio.pots.map(pot => pot.word.size)

  fn step(beats: Int) { on.pick((at + beats).floor_mod(chart.beats.size)) }

  <section class="panel">
    <header>
      <h2>"The cycle"</h2>
      <p class="cycle-length">
        "Words of {@lengths[0]}, {@lengths[1]} and {@lengths[2]} letters come round together every {chart.beats.size} beats."
      </p>
      <p class="legend">
        if not marks.is_empty() { <b class="clue">"marked"</b> }
        <b class="fresh">"scores"</b>
        <b class="echo">"repeat"</b>
      </p>
    </header>
    if not chart.trio.has_different_lengths() {
      <p class="lockstep warning">
        "Words of the same length never drift apart. Try three different lengths."
      </p>
    }
    if marks.first_where(mark => mark.beat >= chart.beats.size) is some(mark) {
      <p class="out-of-reach warning">
        "This cycle is too short to reach the mark on beat {mark.beat + 1}."
      </p>
    }
    <ol
      id="beats"
      role="listbox"
      aria-label="Beats"
      aria-orientation="horizontal"
      aria-activedescendant="beat-{at + 1}"
      tabindex="0"
      on.keydown.left.prevent={step(-1)}
      on.keydown.right.prevent={step(1)}
      on.keydown.space.prevent={if not event.repeat { on.toggle() }}
    >
      for index, beat in chart.beats key index {
        <li
          id="beat-{index + 1}"
          class="beat"
          class.spelled={beat.is_word()}
          role="option"
          aria-selected={index == at}
          on.click={on.pick(index)}
        >
          <Column chart={chart} marks={marks} index={index}/>
        </li>
      }
    </ol>
  </section>
}

view Column(chart: Chart, marks: [Mark], index: Size) {
  beat = chart.beats.get(index) else return

  <small>"{index + 1}"</small>
  if marks.first_where(mark => mark.beat == index) is some(mark) {
    <b class="clue" class.hit={mark.is_hit(chart)}>{mark.text()}</b>
  } else if not marks.is_empty() {
    <b></b>
  }
  for seat, pot in chart.trio.pots key seat {
    place = pot.place_at(index)
    <span class="cell seat-{seat}" class.first={place == 0} class.last={place == pot.word.size - 1}>
      {capitals([beat.letters[seat]])}
    </span>
  }
  match beat.outcome {
    :gurgle => <b></b>
    :fresh => <b class="fresh">{beat.text()}</b>
    :echo => <b class="echo">{beat.text()}</b>
  }
}

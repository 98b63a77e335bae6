// The words that have scored so far in this cycle, which hang in the sky like stars.
import ../chart { Chart }
import ../lexicon { capitals }

// Once the sky is full, each new word takes the place of the oldest.
const room = 18

pub view SkyWords(chart: Chart, at: Size) {
  live scored = chart.score_after(at + 1)

  for order, word in chart.vocabulary()[..@scored] key order {
    if order < @scored - room { continue }

    // Stepping by 7 reaches every slot, and scatters the words.
    slot = (order * 7 + 9) % room
    <g transform="translate({161 + slot * 34} {26 + slot % 2 * 30 + slot * 5 % 13})">
      <text class="sky-word" class.now={word == chart.beats[at].letters}>{capitals(word)}</text>
    </g>
  }
}

// Under each pot are its word and its starting beat.
import icons { Icon }
import ../game
import ../lexicon { capitals }
import ../puzzle_play
import ../trio { Seat }
import ./word_field { WordField }

pub const names: List<Text> = ["Left pot", "Middle pot", "Right pot"]

pub view PotControls() {
  <div class="controls">
    for seat in trio.seats {
      <div class="control seat-{seat}">
        if game.mode == :puzzles {
          <TrayPicker seat={seat}/>
        } else {
          <WordField
            pots={game.pots}
            seat={seat}
            label={names[seat]}
            on.enter={game.set_word(seat, value)}
          />
        }
        <StartStepper seat={seat}/>
      </div>
    }
  </div>
}

view TrayPicker(seat: Seat) {
  <select
    class="pot-word"
    aria-label={names[seat]}
    value={game.pots.pots[seat].word}
    on.change={game.set_word(seat, value)}
  >
    for word in puzzle_play.current.sorted_tray() { <option value={word}>{capitals(word)}</option> }
  </select>
}

view StartStepper(seat: Seat) {
  <div class="stepper">
    <button
      class="ghost icon small"
      aria-label="{names[seat]} earlier"
      on.click={game.shift(seat, -1)}
    >
      <Icon name={icons.chevron_left}/>
    </button>
    <span class="start">
      <span class="wide-only">"starts on "</span>"beat {game.pots.pots[seat].start + 1}"
    </span>
    <button
      class="ghost icon small"
      aria-label="{names[seat]} later"
      on.click={game.shift(seat, 1)}
    >
      <Icon name={icons.chevron_right}/>
    </button>
  </div>
}

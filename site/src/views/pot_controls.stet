// Under each pot are its word and its starting beat.
import icons { Icon }
import widgets/toasts
import ../game
import ../lexicon { capitals }
import ../puzzle
import ../trio { Seat, Trio }
import ./focus
import ./word_field { WordField }

pub const names: List<Text> = ["Left pot", "Middle pot", "Right pot"]

// Says which pot a hint sets, and sets it.
pub fn give_hint(hint: (Seat, Trio)?) {
  (seat, hinted) = hint else return
  pot = hinted.pots[seat]
  toasts.show("{names[seat]}: {capitals(pot.word)}, starting on beat {pot.start + 1}.")
  game.arrange(hinted, cause: :hint)
}

pub view PotControls() {
  <div class="controls">
    for seat in trio.seats {
      <div class="control seat-{seat}">
        if game.mode != :free {
          <TrayPicker seat={seat}/>
        } else {
          <WordField
            pots={game.pots}
            seat={seat}
            label={names[seat]}
            on.enter={game.set_word(game.pots, seat, value)}
          />
        }
        <StartStepper seat={seat}/>
      </div>
    }
  </div>
}

// A closed select reports each word that the keys pass as a change. So during a run of keys, each
// word's move replaces the last one's.
view TrayPicker(seat: Seat) {
  var before_keys: Trio? = none

  // Whether it was reached by mouse or finger, which keys.stet asks by its class.
  var is_pointed = false
  live origin = puzzle.run_origin(@before_keys else game.pots, game.pots, seat)

  fn end_run() { @before_keys = none }

  // A pick from the open list is followed by a click, even if it's made with Enter.
  <div class="picker" role="presentation" on.pointerdown={end_run()} on.click={end_run()}>
    <select
      class="pot-word"
      class.pointed={@is_pointed}
      aria-label={names[seat]}
      value={game.pots.pots[seat].word}
      on.keydown={@before_keys = @origin}
      on.change={game.set_word(@origin, seat, value)}
      on.mousedown={@is_pointed = true}
      on.blur={
        end_run()
        if not focus.is_only_away(event.handle) { @is_pointed = false }
      }
    >
      for word in game.tray {
        <option value={word}>{capitals(word)}</option>
      }
    </select>
  </div>
}

view StartStepper(seat: Seat) {
  <div class="stepper">
    <button
      class="ghost icon small"
      aria-label="{names[seat]} earlier"
      on.click={game.shift(seat, -1)}
    >
      <Icon name={icons.chevron_left}/>
    </button>
    <span class="start">
      <span class="wide-only">"starts on "</span>"beat {game.pots.pots[seat].start + 1}"
    </span>
    <button
      class="ghost icon small"
      aria-label="{names[seat]} later"
      on.click={game.shift(seat, 1)}
    >
      <Icon name={icons.chevron_right}/>
    </button>
  </div>
}

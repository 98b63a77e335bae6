// A chooser for a pot's word, which offers those in the tray.
import ../choosing
import ../game
import ../lexicon { capitals }
import ../trio { Seat, Trio, Word }
import ./focus

// A closed select reports each word that the keys pass as a change. So during a run of keys, each
// word's move replaces the last one's.
pub view Chooser(seat: Seat, label: Str) {
  var before_keys: Trio? = none

  // Whether it was reached by mouse or finger, which keys.stet asks by its class.
  var is_pointed = false
  live origin = choosing.run_origin(@before_keys else game.pots, game.pots, seat)

  fn choose(word: Word) {
    game.arrange(choosing.move_word(@origin, seat, word), cause: :chosen(@origin))
  }

  fn end_run() { @before_keys = none }

  // A pick from the open list is followed by a click, even if it's made with Enter.
  <div class="chooser" role="presentation" on.pointerdown={end_run()} on.click={end_run()}>
    <select
      class="pot-word"
      class.pointed={@is_pointed}
      aria-label={label}
      value={game.pots.pots[seat].word}
      on.keydown={@before_keys = @origin}
      on.change={choose(value)}
      on.mousedown={@is_pointed = true}
      on.blur={
        end_run()
        if not focus.is_only_away(event.handle) { @is_pointed = false }
      }
    >
      for word in game.tray {
        <option value={word}>{capitals(word)}</option>
      }
    </select>
  </div>
}

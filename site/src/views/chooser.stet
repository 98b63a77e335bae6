// A chooser for a pot's word, which offers those in the tray.
import ../choosing
import ../game
import ../lexicon { capitals }
import ../trio { Seat, Trio, Word }
import ./focus

// The page takes a chooser for a text field, and leaves its keys alone. But one that was reached by
// mouse or finger isn't being typed in, so it offers each key to `on.shortcut_key`.
pub view Chooser(seat: Seat, label: Str, on.shortcut_key: KeyEvent) {
  var is_pointed = false

  // A closed select reports each word that the keys pass as a change. So during a run of keys, each
  // word is moved into the pots from before the first key.
  var before_keys: Trio? = none
  live origin = choosing.run_origin(@before_keys else game.pots, game.pots, seat)

  fn press(event: KeyEvent) {
    @before_keys = @origin
    if @is_pointed and event.in_text_field { on.shortcut_key(event) }
  }

  fn choose(word: Word) {
    game.arrange(choosing.move_word(@origin, seat, word), cause: :chosen(@origin))
  }

  fn end_run() { @before_keys = none }

  fn leave(blur: EventHandle) {
    end_run()
    if not focus.is_only_away(blur) { @is_pointed = false }
  }

  // A pick from the open list is followed by a click, even if it's made with Enter.
  <div class="chooser" role="presentation" on.pointerdown={end_run()} on.click={end_run()}>
    <select
      class="pot-word"
      aria-label={label}
      value={game.pots.pots[seat].word}
      on.keydown={press(event)}
      on.change={choose(value)}
      on.mousedown={@is_pointed = true}
      on.blur={leave(event.handle)}
    >
      for word in game.tray {
        <option value={word}>{capitals(word)}</option>
      }
    </select>
  </div>
}

// What Hint does, in a puzzle or a challenge.
import widgets/toasts
import ../game
import ../lexicon { capitals }
import ../trio { Seat, Trio }
import ./pot_controls { names }

// Says which pot a hint sets, and sets it.
pub fn give(hint: (Seat, Trio)?) {
  (seat, hinted) = hint else return
  pot = hinted.pots[seat]
  toasts.show("{names[seat]}: {capitals(pot.word)}, starting on beat {pot.start + 1}.")
  game.arrange(hinted, cause: :hint)
}

// How a tray's words get into the pots, by a chooser or by a hint, in puzzles and challenges alike.
import ./trio { Seat, Trio, Word }

// The tray has only one of each word, so a pot that already has this one takes the other's in
// trade.
pub fn move_word(pots: Trio, seat: Seat, word: Word) -> Trio {
  claim result.pots[seat].word == word

  // No other word comes in, and none ends up in two pots.
  claim every pot in result.pots {
    pot.word == word or pots.pots.any(was => was.word == pot.word)
  }

  claim if has_no_word_twice(pots) { has_no_word_twice(result) }

  holder = trio.seats.first_where(other => pots.pots[other].word == word) else seat
  pots.with_word(holder, pots.pots[seat].word).with_word(seat, word)
}

// The pots that a chooser's next word is moved into, during a run of keys. They're as the run found
// them, unless something other than that chooser has changed them since.
pub fn run_origin(found: Trio, pots: Trio, seat: Seat) -> Trio {
  // Going back to them loses nothing but the word that the chooser is on.
  claim move_word(result, seat, pots.pots[seat].word) == pots

  if move_word(found, seat, pots.pots[seat].word) == pots { found } else { pots }
}

// Whatever word a run has come to, it goes on from the pots that it found.
pub proof fn a_passed_word_leaves_no_trace(found: Trio, seat: Seat, passed: Word) {
  claim run_origin(found, move_word(found, seat, passed), seat) == found
}

spec fn has_no_word_twice(pots: Trio) -> Bool {
  every later in 0..3 {
    every earlier in 0..later { pots.pots[earlier].word != pots.pots[later].word }
  }
}

// Sets the leftmost pot that differs from an answer.
pub fn step_toward(answer: Trio, pots: Trio) -> (Seat, Trio)? {
  seat = try trio.seats.first_where(seat => pots.pots[seat] != answer.pots[seat])
  wanted = answer.pots[seat]
  (seat, move_word(pots, seat, wanted.word).with_pot(seat, wanted))
}

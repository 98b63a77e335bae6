// The words that are in the pots.
import ./chart { Chart }
import ./free_play
import ./trio { Seat, Word }

pub live pots = free_play.pots
pub live cycle = Chart(@pots)

pub fn set_word(seat: Seat, word: Word) { free_play.arrange(@pots.with_word(seat, word)) }

pub fn shift(seat: Seat, beats: i8) {
  free_play.arrange(@pots.with_pot(seat, @pots.pots[seat].shifted(beats)))
}

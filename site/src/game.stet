// The words that are in the pots.
import ./chart { Chart }
import ./trio { Pot, Seat, Trio, Word }

// These spell a word on the very first beat, so that the first screen shows what the game is.
const opening = Trio {
  pots: [Pot { word: "warm", start: 1 }, Pot { word: "oasis" }, Pot { word: "mud" }],
}

pub var pots = opening
pub live cycle = Chart(@pots)

pub fn set_word(seat: Seat, word: Word) { @pots = @pots.with_word(seat, word) }

pub fn shift(seat: Seat, beats: i8) {
  @pots = @pots.with_pot(seat, @pots.pots[seat].shifted(beats))
}

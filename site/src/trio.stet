// Three pots, the word that each repeats, and the letters that they show on any beat. Beats count
// from 0 in the code, and from 1 on the page.
import json { Json }

pub const shortest_word = 2
pub const longest_word = 8

pub type Length = Int where shortest_word <= it <= longest_word
pub type Word = Text where shortest_word <= it.size <= longest_word and it.bytes.all(is_letter)

// The pots are numbered from left to right.
pub type Seat = Int where 0 <= it < 3

pub const seats: [Seat; 3] = [0, 1, 2]

pub fn is_letter(byte: u8) -> Bool { byte is 'a'..='z' }

// `start` is the beat on which the word's first letter falls. The word has no beginning in time, so
// the beats before that one have its last letters.
pub data Pot { word: Word, start: Size = 0 } where start < word.size

// Which of the word's letters falls on this beat.
pub fn Pot.place_at(self, beat: Size) -> Size {
  claim result < @word.size

  (beat + @word.size - @start) % @word.size
}

pub fn Pot.letter_at(self, beat: Size) -> u8 { @word[@place_at(beat)] }

// A pot says its first letter on its starting beat, and then the rest in order, over and over.
pub proof fn spells_in_order(pot: Pot, beat: u32) {
  claim pot.letter_at(pot.start) == pot.word[0]
  claim pot.place_at(Int(beat) + 1) == (pot.place_at(beat) + 1) % pot.word.size
  claim pot.letter_at(pot.start + beat) == pot.word[beat % pot.word.size]

  // The beats before its start have the end of the word.
  claim every back in 1..=pot.start {
    pot.letter_at(pot.start - back) == pot.word[pot.word.size - back]
  }
}

// Starting a whole word later sounds just the same, so the start wraps around.
pub fn Pot.shifted(self, beats: i8) -> Pot {
  claim result.word == @word and (result.start - @start - beats) % @word.size == 0

  Pot { word: @word, start: (@start + beats).floor_mod(@word.size) }
}

pub fn Pot.with_word(self, word: Word) -> Pot {
  claim result.word == word and result.letter_at(@start) == word[0]

  Pot { word, start: @start % word.size }
}

pub data Trio { pots: [Pot; 3] }
pub Trio is Json

pub fn Trio.new(left: Word, middle: Word, right: Word) -> Trio {
  Trio { pots: [Pot { word: left }, Pot { word: middle }, Pot { word: right }] }
}

pub fn Trio.with_pot(self, seat: Seat, pot: Pot) -> Trio {
  claim every other in 0..3 {
    result.pots[other] == if other == seat { pot } else { @pots[other] }
  }

  var changed = self
  changed.pots[seat] = pot
  changed
}

pub fn Trio.with_word(self, seat: Seat, word: Word) -> Trio {
  @with_pot(seat, @pots[seat].with_word(word))
}

pub fn Trio.length(self, seat: Seat) -> Length { @pots[seat].word.size }

pub fn Trio.has_different_lengths(self) -> Bool {
  claim result == every later in 0..3 {
    every earlier in 0..later { @pots[earlier].word.size != @pots[later].word.size }
  }

  @length(0) != @length(1) and @length(1) != @length(2) and @length(0) != @length(2)
}

// The letters that show together on one beat, from left to right.
pub type Letters = [u8; 3]

pub fn Trio.letters_at(self, beat: Size) -> Letters {
  claim every seat, pot in @pots { result[seat] == pot.letter_at(beat) }

  [@pots[0].letter_at(beat), @pots[1].letter_at(beat), @pots[2].letter_at(beat)]
}

// The number of beats in a full cycle.
pub fn Trio.cycle(self) -> Size {
  // Every word fits into the cycle a whole number of times, and no shorter cycle would do.
  claim result > 0 and every pot in @pots { result % pot.word.size == 0 }
  claim every shorter in 1..result {
    any pot in @pots { shorter % pot.word.size != 0 }
  }

  least_common_multiple(@length(0), @length(1), @length(2))
}

fn least_common_multiple(a: Length, b: Length, c: Length) -> Size {
  claim result > 0 and result % a == 0 and result % b == 0 and result % c == 0
  claim every less in 1..result { less % a != 0 or less % b != 0 or less % c != 0 }

  for number in 1..a * b * c {
    if number % a == 0 and number % b == 0 and number % c == 0 { return number }
  }

  a * b * c
}

// One cycle has all that the pots will ever say.
pub proof fn cycle_repeats(trio: Trio, beat: Size) {
  claim trio.letters_at(beat) == trio.letters_at(beat % trio.cycle())

  // Each pot's word fits into the cycle a whole number of times.
  prove every pot in trio.pots { pot.letter_at(beat) == pot.letter_at(beat % trio.cycle()) } by {
    pot_repeats(pot, trio.cycle(), beat)
  }
}

proof fn pot_repeats(pot: Pot, cycle: Size, beat: Size) {
  require cycle > 0 and cycle % pot.word.size == 0
  claim pot.letter_at(beat) == pot.letter_at(beat % cycle)

  skips_whole_words(pot.word.size, cycle, beat, pot.word.size - pot.start)
}

proof fn skips_whole_words(length: Length, cycle: Size, beat: Size, lead: Size) {
  require cycle > 0 and cycle % length == 0
  claim (beat + lead) % length == (beat % cycle + lead) % length
}

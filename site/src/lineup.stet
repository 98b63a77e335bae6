// Free play's pots, which of their words are a friend's, and when they make a new best.
import json { Json }
import ./chart { Chart }
import ./trio { Pot, Seat, Trio, Word }

// A saved Trio reads as a Lineup of the player's own words.
pub type Lineup { pots: [Pot; 3], is_friends: [Bool; 3] = [false; 3] }
pub Lineup is Json

pub fn Lineup.own(pots: Trio) -> Lineup {
  claim result.trio() == pots and result.is_friends == [false; 3]

  Lineup { pots: pots.pots }
}

pub fn Lineup.trio(self) -> Trio { Trio { pots: @pots } }

// A link's word is a friend's, unless the player already has it in that pot as their own.
pub fn Lineup.visiting(self, linked: Trio) -> Lineup {
  claim result.trio() == linked
  claim every seat in 0..3 {
    result.is_friends[seat]
      == not (@pots[seat].word == linked.pots[seat].word and not @is_friends[seat])
  }

  var next = Lineup.own(linked)
  for seat in 0..3 {
    next.is_friends[seat] = @is_friends[seat] or not @has_word_of(linked, seat)
  }

  next
}

// A word stays a friend's until a different one is put in its pot.
pub fn Lineup.changed_to(self, pots: Trio) -> Lineup {
  claim result.trio() == pots
  claim every seat in 0..3 {
    result.is_friends[seat] == (@is_friends[seat] and @pots[seat].word == pots.pots[seat].word)
  }

  var next = Lineup.own(pots)
  for seat in 0..3 {
    next.is_friends[seat] = @is_friends[seat] and @has_word_of(pots, seat)
  }

  next
}

fn Lineup.has_word_of(self, pots: Trio, seat: Seat) -> Bool {
  @pots[seat].word == pots.pots[seat].word
}

pub fn Lineup.friends_words(self) -> List<Word> {
  trio.seats.filter(seat => @is_friends[seat]).map(seat => @pots[seat].word)
}

pub fn Lineup.is_new_best(self, best: Trio) -> Bool {
  claim result
    == ((every seat in 0..3 { not @is_friends[seat] })
      and Chart(@trio()).score() > Chart(best).score())

  not @is_friends.has(true) and Chart(@trio()).score() > Chart(best).score()
}

// However a link's pots are changed, they can't cost the player their best while they keep one of
// its words that the player didn't have.
pub proof fn a_friends_word_takes_no_best(
  mine: Lineup,
  linked: Trio,
  changed: Trio,
  seat: Seat,
  best: Trio,
) {
  require linked.pots[seat].word != mine.pots[seat].word
  require changed.pots[seat].word == linked.pots[seat].word
  claim not mine.visiting(linked).changed_to(changed).is_new_best(best)
}

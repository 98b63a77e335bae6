// Free play's pots, which of their words are a friend's, when they make a new best, and their save.
import format { Flat }
import json { Json }
import ./chart { Chart }
import ./trio { Seat, Trio, Word }

// The saved pots. While one has a friend's word, `set_aside` has the player's own, unless an older
// page lost those.
//
// Older saves are just a Lineup, and the oldest just a Trio, which reads as the player's own words.
// So that they all open, each type is `Flat` in the next: its fields are saved as that one's own.
pub type Save { latest: Flat<Lineup>, set_aside: Trio? = none }
pub Save is Json

pub type Lineup { pots: Flat<Trio>, is_friends: [Bool; 3] = [false; 3] }
pub Lineup is Json

pub fn Lineup.own(pots: Trio) -> Lineup {
  claim result.trio() == pots and result.is_friends == [false; 3]

  Lineup { pots: Flat(pots) }
}

pub fn Lineup.trio(self) -> Trio { @pots.value }

fn Lineup.word(self, seat: Seat) -> Word {
  claim result == @trio().pots[seat].word

  @pots.value.pots[seat].word
}

// A link's word is a friend's, unless the player already has it in that pot as their own.
pub fn Lineup.visiting(self, linked: Trio) -> Lineup {
  claim result.trio() == linked
  claim every seat in 0..3 {
    result.is_friends[seat] == not (@word(seat) == linked.pots[seat].word and not @is_friends[seat])
  }

  var next = Lineup.own(linked)
  for seat in 0..3 {
    next.is_friends[seat] = @is_friends[seat] or not @has_word_of(linked, seat)
  }

  next
}

// A word stays a friend's until a different one is put in its pot.
pub fn Lineup.changed_to(self, pots: Trio) -> Lineup {
  claim result.trio() == pots
  claim every seat in 0..3 {
    result.is_friends[seat] == (@is_friends[seat] and @word(seat) == pots.pots[seat].word)
  }

  var next = Lineup.own(pots)
  for seat in 0..3 {
    next.is_friends[seat] = @is_friends[seat] and @has_word_of(pots, seat)
  }

  next
}

fn Lineup.has_word_of(self, pots: Trio, seat: Seat) -> Bool { @word(seat) == pots.pots[seat].word }

pub fn Lineup.friends_words(self) -> List<Word> {
  trio.seats.filter(seat => @is_friends[seat]).map(seat => @word(seat))
}

pub fn Lineup.is_new_best(self, best: Trio) -> Bool {
  claim result
    == ((every seat in 0..3 { not @is_friends[seat] })
      and Chart(@trio()).score() > Chart(best).score())

  not @is_friends.has(true) and Chart(@trio()).score() > Chart(best).score()
}

// However a link's pots are changed, they can't cost the player their best while they keep one of
// its words that the player didn't have.
pub proof fn a_friends_word_takes_no_best(
  mine: Lineup,
  linked: Trio,
  changed: Trio,
  seat: Seat,
  best: Trio,
) {
  require linked.pots[seat].word != mine.word(seat)
  require changed.pots[seat].word == linked.pots[seat].word
  claim not mine.visiting(linked).changed_to(changed).is_new_best(best)
}

pub fn Save.new(own: Trio) -> Save {
  claim result.lineup() == Lineup.own(own) and result.last_own() == own

  Save { latest: Flat(Lineup.own(own)) }
}

pub fn Save.lineup(self) -> Lineup { @latest.value }

pub fn Save.last_own(self) -> Trio? {
  if @lineup().is_friends.has(true) { @set_aside } else { @lineup().trio() }
}

pub fn Save.put(edit self, next: Lineup) {
  claim @lineup() == next
  claim if every seat in 0..3 { not next.is_friends[seat] } {
    @last_own() == next.trio()
  } else {
    @last_own() == old @last_own()
  }

  @set_aside = if next.is_friends.has(true) { @last_own() } else { none }
  @latest = Flat(next)
}

// However a link's pots are changed, saving them can't cost the player their own while they keep
// one of its words that the player didn't have.
pub proof fn a_friends_word_takes_no_pots(before: Save, linked: Trio, changed: Trio, seat: Seat) {
  require linked.pots[seat].word != before.lineup().word(seat)
  require changed.pots[seat].word == linked.pots[seat].word
  claim saved_over(before, before.lineup().visiting(linked).changed_to(changed)).last_own()
    == before.last_own()
}

spec fn saved_over(before: Save, next: Lineup) -> Save {
  var save = before
  save.put(next)
  save
}

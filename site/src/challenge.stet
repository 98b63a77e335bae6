// A challenge asks for the highest score that its tray can make, within a limit on the cycle.
import ./chart { Chart }
import ./choosing
import ./lexicon
import ./trio { Pot, Seat, Trio, Word }

pub type Challenge {
  pub readonly tray: List<Word>,
  pub readonly limit: Size,
  pub readonly par: Size,
  answer: Trio,
}
  claim @tray.size >= 3 and is_within(@tray, @limit, opening_of(@tray))
  // Par is exact. Some pots that count reach it, and none that count beat it.
  claim is_within(@tray, @limit, @answer) and score(@answer) == @par
  claim every pots: Trio {
    if is_within(@tray, @limit, pots) { score(pots) <= @par }
  }

pub fn score(pots: Trio) -> Size { Chart(pots).score() }

fn opening_of(tray: [Word]) -> Trio {
  require tray.size >= 3

  Trio(tray[0], tray[1], tray[2])
}

fn is_within(tray: [Word], limit: Size, pots: Trio) -> Bool {
  pots.has_different_lengths()
    and pots.cycle() <= limit
    and pots.pots.all(pot => tray.has(pot.word))
}

// Returns none unless the tray's first three words count.
pub fn Challenge.new(tray: [Word], limit: Size) -> Challenge? {
  claim (result is not none) == (tray.size >= 3 and is_within(tray, limit, opening_of(tray)))
  claim if result is some(made) { made.tray == tray and made.limit == limit }

  if tray.size < 3 or not is_within(tray, limit, opening_of(tray)) { return none }
  tried = candidates(tray, limit)
  answer = tried.max_by(pots => score(pots)) else panic("the opening pots are a candidate")

  // Any other pots that count can be delayed until they're a candidate, which loses them nothing.
  prove every pots: Trio {
    if is_within(tray, limit, pots) { score(pots) <= score(answer) }
  } by {
    spec delay = i8(pots.length(0) - pots.pots[0].start)
    delaying_loses_nothing(pots, delay)
    prove if is_within(tray, limit, pots) { tried.has(delayed(pots, delay)) }
  }

  Challenge { tray, limit, par: score(answer), answer }
}

// All the pots that count and have the left one on beat 1.
fn candidates(tray: [Word], limit: Size) -> List<Trio> {
  claim every pots in result { is_within(tray, limit, pots) }
  claim every pots: Trio {
    if is_within(tray, limit, pots) and pots.pots[0].start == 0 { result.has(pots) }
  }

  choices = pots_from(tray)
  trios = trios_from(tray, choices)
  prove every pots: Trio {
    if is_within(tray, limit, pots) and pots.pots[0].start == 0 { trios.has(pots) }
  } by {
    prove if is_within(tray, limit, pots) {
      tray.has(pots.pots[0].word) and choices.has(pots.pots[1]) and choices.has(pots.pots[2])
    }

    prove if pots.pots[0].start == 0 {
      pots == Trio { pots: [Pot { word: pots.pots[0].word }, pots.pots[1], pots.pots[2]] }
    }
  }

  trios.filter(pots => is_within(tray, limit, pots))
}

fn trios_from(tray: [Word], choices: [Pot]) -> List<Trio> {
  claim every word in tray {
    every middle in choices {
      every right in choices { result.has(Trio { pots: [Pot { word }, middle, right] }) }
    }
  }

  var found = List<Trio>()
  for word in tray {
    for middle in choices {
      for right in choices { found.push(Trio { pots: [Pot { word }, middle, right] }) }
    }
  }

  found
}

fn pots_from(tray: [Word]) -> List<Pot> {
  claim every word in tray {
    every start in 0..word.size { result.has(Pot { word, start }) }
  }

  var found = List<Pot>()
  for word in tray {
    for start in 0..word.size { found.push(Pot { word, start }) }
  }

  found
}

spec fn delayed(pots: Trio, delay: Delay) -> Trio {
  Trio {
    pots: [pots.pots[0].shifted(delay), pots.pots[1].shifted(delay), pots.pots[2].shifted(delay)],
  }
}

type Delay = i8 where 0 <= it <= trio.longest_word

// Pots that all start later say all the same words, later.
proof fn delaying_loses_nothing(pots: Trio, delay: Delay) {
  claim score(pots) <= score(delayed(pots, delay))

  spec moved = delayed(pots, delay)
  spec words = Chart(pots).vocabulary()
  spec moved_words = Chart(moved).vocabulary()
  prove every beat in 0..pots.cycle() {
    moved_words.has(pots.letters_at(beat)) == lexicon.is_word(pots.letters_at(beat))
  } by {
    says_it_later(pots, delay, beat)
    trio.cycle_repeats(moved, beat + delay)
    prove Chart(moved).beats[(beat + delay) % moved.cycle()].letters == pots.letters_at(beat)
  }

  proof pigeonhole(words, word => word, moved_words)
}

proof fn says_it_later(pots: Trio, delay: Delay, beat: Size) {
  require beat < pots.cycle()
  claim delayed(pots, delay).letters_at(beat + delay) == pots.letters_at(beat)

  prove every pot in pots.pots {
    pot.shifted(delay).place_at(beat + delay) == pot.place_at(beat)
  }
}

pub fn Challenge.opening(self) -> Trio {
  claim @counts(result)
  claim every seat, pot in result.pots { pot.word == @tray[seat] and pot.start == 0 }

  opening_of(@tray)
}

pub fn Challenge.allows(self, pots: Trio) -> Bool { pots.pots.all(pot => @tray.has(pot.word)) }

pub fn Challenge.counts(self, pots: Trio) -> Bool {
  claim result
    == ((every pot in pots.pots { @tray.has(pot.word) })
      and pots.has_different_lengths()
      and pots.cycle() <= @limit)

  is_within(@tray, @limit, pots)
}

pub fn Challenge.is_at_par(self, pots: Trio) -> Bool { @counts(pots) and score(pots) == @par }

// Sets the leftmost pot that differs from some pots that reach par.
pub fn Challenge.hint(self, pots: Trio) -> (Seat, Trio)? {
  claim (result is none) == @is_at_par(pots)

  if @is_at_par(pots) { none } else { choosing.step_toward(@answer, pots) }
}

spec fn after_hint(challenge: Challenge, pots: Trio) -> Trio {
  if challenge.hint(pots) is some((_, hinted)) { hinted } else { pots }
}

// However muddled the pots are, three hints reach par.
pub proof fn three_hints_reach_par(challenge: Challenge, pots: Trio) {
  spec hinted = after_hint(challenge, after_hint(challenge, after_hint(challenge, pots)))
  claim challenge.counts(hinted) and score(hinted) == challenge.par
}

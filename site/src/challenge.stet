// A challenge asks for the highest score that its tray can make, within a limit on the cycle.
import ./chart { Chart }
import ./puzzle
import ./trio { Pot, Seat, Trio, Word }

pub type Challenge {
  pub readonly tray: List<Word>,
  pub readonly limit: Size,
  pub readonly par: Size,
  answer: Trio,
}
  claim @tray.size >= 3 and is_within(@tray, @limit, opening_of(@tray))
  // Par is exact. Some pots that count reach it, and none that count beat it.
  claim is_within(@tray, @limit, @answer) and score(@answer) == @par
  claim every pots: Trio {
    if is_within(@tray, @limit, pots) { score(pots) <= @par }
  }

pub fn score(pots: Trio) -> Size { Chart(pots).score() }

fn opening_of(tray: [Word]) -> Trio {
  require tray.size >= 3

  Trio(tray[0], tray[1], tray[2])
}

fn is_within(tray: [Word], limit: Size, pots: Trio) -> Bool {
  pots.has_different_lengths()
    and pots.cycle() <= limit
    and pots.pots.all(pot => tray.has(pot.word))
}

// Returns none unless the tray's first three words count.
pub fn Challenge.new(tray: [Word], limit: Size) -> Challenge? {
  claim if result is some(made) { made.tray == tray and made.limit == limit }

  if tray.size < 3 or not is_within(tray, limit, opening_of(tray)) { return none }
  var answer = opening_of(tray), par = score(answer)
  for left in tray {
    for middle in tray {
      for right in tray {
        if not is_within(tray, limit, Trio(left, middle, right)) { continue }
        pots = best_starts(left, middle, right)
        if score(pots) > par { (answer, par) = (pots, score(pots)) }
      }
    }
  }

  Challenge { tray, limit, par, answer }
}

// Moving all three pots by a beat leaves the score as it is, so the left one can stay on beat 1.
fn best_starts(left: Word, middle: Word, right: Word) -> Trio {
  var best = Trio(left, middle, right), highest = score(best)
  for middle_start in 0..middle.size {
    for right_start in 0..right.size {
      pots = Trio {
        pots: [
          Pot { word: left },
          Pot { word: middle, start: middle_start },
          Pot { word: right, start: right_start },
        ],
      }

      points = score(pots)
      if points > highest { (best, highest) = (pots, points) }
    }
  }

  best
}

pub fn Challenge.opening(self) -> Trio {
  claim @counts(result)
  claim every seat, pot in result.pots { pot.word == @tray[seat] and pot.start == 0 }

  opening_of(@tray)
}

pub fn Challenge.allows(self, pots: Trio) -> Bool { pots.pots.all(pot => @tray.has(pot.word)) }

pub fn Challenge.counts(self, pots: Trio) -> Bool {
  claim result
    == ((every pot in pots.pots { @tray.has(pot.word) })
      and pots.has_different_lengths()
      and pots.cycle() <= @limit)

  is_within(@tray, @limit, pots)
}

pub fn Challenge.is_at_par(self, pots: Trio) -> Bool { @counts(pots) and score(pots) == @par }

// Sets the leftmost pot that differs from some pots that reach par.
pub fn Challenge.hint(self, pots: Trio) -> (Seat, Trio)? {
  claim (result is none) == @is_at_par(pots)

  if @is_at_par(pots) { none } else { puzzle.step_toward(@answer, pots) }
}

spec fn after_hint(challenge: Challenge, pots: Trio) -> Trio {
  if challenge.hint(pots) is some((_, hinted)) { hinted } else { pots }
}

// However muddled the pots are, three hints reach par.
pub proof fn three_hints_reach_par(challenge: Challenge, pots: Trio) {
  spec hinted = after_hint(challenge, after_hint(challenge, after_hint(challenge, pots)))
  claim challenge.counts(hinted) and score(hinted) == challenge.par
}

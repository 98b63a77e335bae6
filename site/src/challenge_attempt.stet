// How far the player has got with one challenge: the pots, the best and the medals.
import json { Json }
import ./challenge { Challenge, score }
import ./trio { Trio }

// Whoever has a medal has those before it too.
pub table ChallengeMedal | label: Str | quarters_of_par: u8 {
  no_medal               | "No medal" | 0
  bronze                 | "Bronze"   | 2
  silver                 | "Silver"   | 3
  gold                   | "Gold"     | 4
}

pub const medals: List<ChallengeMedal> = [:bronze, :silver, :gold]

// The lowest score that earns it.
pub fn ChallengeMedal.needs(self, par: Size) -> Int {
  claim every points: Size {
    (points >= result) == (Int(medal_for(points, par)) >= Int(self))
  }

  (par * @quarters_of_par).ceil_div(4)
}

// Bronze takes at least half of par, silver three quarters, and gold par itself.
spec fn medal_for(points: Size, par: Size) -> ChallengeMedal {
  if points >= par { return :gold }
  if 4 * points >= 3 * par { return :silver }
  if 2 * points >= par { :bronze } else { :no_medal }
}

// `medal` is the highest that's been earned, and `unaided` the highest from before any hint.
pub data ChallengeAttempt {
  pots: Trio,
  best: Trio,
  medal: ChallengeMedal = :no_medal,
  unaided: ChallengeMedal = :no_medal,
  was_hinted: Bool = false,
}

pub ChallengeAttempt is Json

pub fn ChallengeAttempt.has(self, medal: ChallengeMedal) -> Bool { Int(medal) <= Int(@medal) }

pub fn ChallengeAttempt.is_hinted(self, medal: ChallengeMedal) -> Bool {
  @has(medal) and Int(medal) > Int(@unaided)
}

// A save may have been written by hand, so its pots are set aside if they don't suit the challenge.
pub fn resume(challenge: Challenge, saved: ChallengeAttempt?) -> ChallengeAttempt {
  claim challenge.allows(result.pots) and challenge.counts(result.best)
  claim if saved is none {
    result == ChallengeAttempt { pots: challenge.opening(), best: challenge.opening() }
  }

  claim if saved is some(was) {
    (result.best == was.best) == challenge.counts(was.best)
      and (result.pots == was.pots) == challenge.allows(was.pots)
      and result == ChallengeAttempt { ..was, pots: result.pots, best: result.best }
  }

  opening = challenge.opening()
  var resumed = saved else return ChallengeAttempt { pots: opening, best: opening }
  if not challenge.allows(resumed.pots) { resumed.pots = opening }
  if not challenge.counts(resumed.best) { resumed.best = opening }
  resumed
}

pub fn ChallengeAttempt.after(
  self,
  challenge: Challenge,
  pots: Trio,
  is_hint: Bool,
) -> ChallengeAttempt {
  claim result.pots == pots and result.was_hinted == (@was_hinted or is_hint)
  claim result.best
    == if challenge.counts(pots) and score(pots) > score(@best) { pots } else { @best }

  // Pots that count earn each medal that their score reaches, and no medal is lost.
  claim every medal: ChallengeMedal {
    result.has(medal)
      == (@has(medal)
        or (challenge.counts(pots) and Int(medal) <= Int(medal_for(score(pots), challenge.par))))
  }

  // A medal is marked as it's first earned, and keeps that mark for good.
  claim if Int(@unaided) <= Int(@medal) and (@was_hinted or @unaided == @medal) {
    Int(result.unaided) <= Int(result.medal)
      and (result.was_hinted or result.unaided == result.medal)
      and every medal: ChallengeMedal {
        result.is_hinted(medal)
          == if @has(medal) { @is_hinted(medal) } else { result.has(medal) and result.was_hinted }
      }
  }

  var next = ChallengeAttempt { ..self, pots, was_hinted: @was_hinted or is_hint }
  if not challenge.counts(pots) { return next }
  points = score(pots)
  if points > score(@best) { next.best = pots }
  for medal in medals {
    if not next.has(medal) and points >= medal.needs(challenge.par) { next.medal = medal }
  }

  if not next.was_hinted { next.unaided = next.medal }
  next
}

// Whatever was saved and whatever is put in the pots, the best that's read back is no lower,
// counts, and doesn't beat par.
pub proof fn the_best_never_falls(
  challenge: Challenge,
  saved: ChallengeAttempt?,
  pots: Trio,
  is_hint: Bool,
) {
  spec earlier = resume(challenge, saved)
  spec later = resume(challenge, earlier.after(challenge, pots, is_hint))
  claim score(earlier.best) <= score(later.best) <= challenge.par
  claim challenge.counts(later.best)
}

import ./challenge_book
import ./support/pots { pots_of }

// Plays challenge 2, whose par is 11. Pots that follow a "?" are a hint's.
fn played(moves: Str) -> ChallengeAttempt {
  second = challenge_book.numbered(2)
  var attempt = resume(second, none)
  for move in moves.words() {
    attempt = attempt.after(second, pots_of(move.replace("?", "")), move.starts_with("?"))
  }

  attempt
}

test "a medal's share of par is rounded up" {
  (par, expected) = each((6, [3, 5, 6]), (11, [6, 9, 11]), (12, [6, 9, 12]), (13, [7, 10, 13]))
  expect medals.map(medal => medal.needs(par)) == expected[..]
}

test "a tie or a lower score leaves the best as it is" {
  attempt = played("taco.1-macaroni.2-butter.1 taco.1-macaroni.4-butter.1 tea.1-taco.1-butter.1")
  expect attempt.best == pots_of("taco.1-macaroni.2-butter.1") and attempt.medal == :bronze
}

test "pots that don't count set no best" {
  expect played("taco.1-soup.1-butter.1").best == pots_of("tea.1-taco.1-butter.1")
}

test "a hint marks the medals that come after it, even if it earns none itself" {
  attempt = played("tea.1-macaroni.1-butter.1")
  expect attempt.has(:bronze) and not attempt.has(:silver) and not attempt.is_hinted(:bronze)
  hinted = played("?taco.1-soup.1-butter.1 tea.1-macaroni.1-butter.1")
  expect medals.filter(medal => hinted.is_hinted(medal)) == [:bronze]
}

test "saved pots that don't suit the challenge are set aside, and the rest is kept" {
  second = challenge_book.numbered(2)
  (good, foreign) = (pots_of("tea.1-macaroni.1-butter.1"), pots_of("warm.2-oasis.1-mud.1"))
  expect resume(second, ChallengeAttempt { pots: foreign, best: good, medal: :bronze })
    == ChallengeAttempt { pots: second.opening(), best: good, medal: :bronze }
  expect resume(second, ChallengeAttempt { pots: good, best: foreign })
    == ChallengeAttempt { pots: good, best: second.opening() }
}

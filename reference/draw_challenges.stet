// Prints the trays that follow the first three in words/challenges.txt. Players' saves and links go
// by that list, so it's kept as it is even if the pantry changes.
import random
import /site/src/challenge { Challenge, score }
import /site/src/pantry
import /site/src/trio { Trio, Word }

// These are all the cycles from 24 to 56 that three different lengths from the pantry can have.
const limits = [24, 30, 40, 42, 56]

fn main() {
  var rng = random.new(2027), seen = Set<List<Word>>()
  while seen.size < 197 {
    limit = limits[rng.below(limits.size)]
    loop {
      tray = rng.sample(pantry.stock, 6)
      drawn = Challenge(tray, limit) else continue
      if seen.has(tray.sorted()) or not is_worth_playing(drawn) { continue }
      seen.add(tray.sorted())
      Console.print("{limit} {tray.join(" ")}")
      break
    }
  }
}

fn is_worth_playing(drawn: Challenge) -> Bool {
  opening_score = score(drawn.opening())
  if drawn.par < 8 or opening_score == 0 or 2 * opening_score >= drawn.par { return false }
  picks = drawn.tray
    .flat_map(a => drawn.tray.flat_map(b => drawn.tray.map(c => Trio(a, b, c))))
    .filter(pots => pots.has_different_lengths())

  // The starting beats matter, the limit matters, and at least three sets of words count.
  not picks.any(pots => drawn.is_at_par(pots))
    and picks.any(pots => pots.cycle() == drawn.limit)
    and picks.any(pots => pots.cycle() > drawn.limit)
    and picks.count(pots => drawn.counts(pots)) >= 3 * 6
}

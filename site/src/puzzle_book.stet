// The puzzles, by number. The first dozen are written out here, and the rest are drawn from the
// pantry, with the number as the seed.
import random
import ./chart { Chart }
import ./link
import ./pantry
import ./puzzle { Clues, Puzzle }

pub type Number = Int where 1 <= it <= last_number

pub const last_number = 9999
pub const written_count = Written.all.size

// The pots begin with the first three words of the tray.
table Written | tray: Str                                     | answer: Str                   | marks: Size | clues: Clues {
  nudge       | "pot heat crater"                             | "pot.1-heat.1-crater.2"       | 3           | :three
  breakfast   | "tea butter loaf"                             | "loaf.4-tea.3-butter.2"       | 4           | :three
  pond        | "frog eel otter ripple snail"                 | "snail.5-ripple.6-eel.2"      | 4           | :three
  starlight   | "moon comet planet sun orbit meteor"          | "comet.5-meteor.6-sun.2"      | 5           | :three
  band        | "drum guitar hum tuba oboe trombone violin"   | "tuba.4-violin.6-trombone.6"  | 6           | :two
  seaside     | "sea coral boat net ocean tide crab"          | "crab.4-ocean.4-net.1"        | 6           | :two
  garden      | "rose pea potato marigold seed bud radish"    | "radish.6-marigold.7-seed.3"  | 6           | :two
  weather     | "fog storm hail rain breeze snow frost"       | "frost.5-rain.3-breeze.1"     | 6           | :two
  menagerie   | "bat peacock wombat iguana ape raccoon"       | "raccoon.3-iguana.6-bat.3"    | 9           | :one
  haunting    | "ghost cat potion moon raven witch tomb"      | "witch.3-moon.4-potion.2"     | 9           | :one
  dessert     | "tart custard meringue tapioca date macaroon" | "macaroon.3-tapioca.2-date.3" | 9           | :one
  blindfold   | "note tap chorus"                             | "tap.3-chorus.4-note.4"       | 6           | :zero
}

pub fn numbered(number: Number) -> Puzzle {
  written = Written.all.get(number - 1) else return drawn(number)
  answer = link.decode(written.answer) else panic("a puzzle's answer is miswritten")
  Puzzle(written.name, pantry.words_in(written.tray), answer, written.marks, written.clues)
    else panic("a puzzle doesn't fit its answer")
}

fn drawn(number: Number) -> Puzzle {
  var rng = random.new(number)
  loop {
    answer = pantry.lively_trio(edit rng)
    var tray = answer.pots.map(pot => pot.word)
    tray += rng.sample(pantry.stock.filter(word => not tray.has(word)), 5)
    rng.shuffle(edit tray)
    candidate = Puzzle("wild spring", tray, answer, 6, if number % 3 == 0 { :one } else { :two })
      else continue
    if not candidate.is_solved(Chart(candidate.opening())) { return candidate }
  }
}

test "every puzzle begins unsolved, and three hints solve it" {
  chosen = numbered(each(1..=last_number))
  var pots = chosen.opening()
  expect not chosen.is_solved(Chart(pots))
  for _ in 0..3 {
    if chosen.hint(pots) is some((_, hinted)) { pots = hinted }
  }

  expect chosen.is_solved(Chart(pots)) and pots.has_different_lengths()
  expect Set.of(chosen.tray).size == chosen.tray.size
  expect Set.of(chosen.marks.map(mark => mark.beat)).size == chosen.marks.size
}

expect numbered(last_number) == numbered(last_number) and numbered(13) != numbered(14)

// What happens on every beat of one cycle. The picture, the sound and the score are all read from a
// Chart, and none of them looks a word up for itself.
import ./lexicon
import ./trio { Letters, Trio }

pub type Outcome =
  | gurgle  // The letters aren't a word.
  | fresh   // They're a word that's new in this cycle, which scores.
  | echo    // They're a word that has already scored in this cycle.

pub data Beat { letters: Letters, outcome: Outcome }

pub fn Beat.is_word(self) -> Bool { @outcome != :gurgle }

pub fn Beat.text(self) -> Text { lexicon.capitals(@letters) }

pub type Chart { pub readonly trio: Trio, pub readonly beats: List<Beat> }
  claim @beats.size == @trio.cycle()
  claim every at, beat in @beats { beat.letters == @trio.letters_at(at) }
  claim every beat in @beats { beat.is_word() == lexicon.is_word(beat.letters) }
  claim is_scored_once(@beats)

// A word scores on the first beat that spells it, and on no other.
spec fn is_scored_once(beats: [Beat]) -> Bool {
  every at, beat in beats {
    (beat.outcome == :fresh)
      == (beat.is_word() and every earlier in 0..at { beats[earlier].letters != beat.letters })
  }
}

pub fn Chart.new(trio: Trio) -> Chart {
  claim result.trio == trio

  var beats = List<Beat>()
  for at in 0..trio.cycle() {
    letters = trio.letters_at(at)
    beats.push(Beat { letters, outcome: outcome_after(beats, letters) })
  }

  Chart { trio, beats }
}

fn outcome_after(earlier: [Beat], letters: Letters) -> Outcome {
  if not lexicon.is_word(letters) { return :gurgle }
  if earlier.any(beat => beat.letters == letters) { :echo } else { :fresh }
}

// The accidental vocabulary, in the order that it's first heard.
pub fn Chart.vocabulary(self) -> List<Letters> {
  // It has every word that the pots spell, nothing else, and nothing twice.
  claim every beat in @beats { result.has(beat.letters) == lexicon.is_word(beat.letters) }
  claim every word in result {
    any beat in @beats { beat.letters == word }
  }

  claim every at, word in result {
    every earlier in 0..at { result[earlier] != word }
  }

  @beats.filter(beat => beat.outcome == :fresh).map(beat => beat.letters)
}

pub fn Chart.score(self) -> Size {
  claim result == @vocabulary().size

  @score_after(@beats.size)
}

// The points that have been scored when this many beats of the cycle have gone by.
pub fn Chart.score_after(self, count: Size) -> Size {
  require count <= @beats.size
  claim result == different_words(@beats[..count])

  @beats[..count].count(beat => beat.outcome == :fresh)
}

// Each is counted on the first beat that spells it.
spec fn different_words(beats: [Beat]) -> Int {
  range_list(0, beats.size).count(
    at => lexicon.is_word(beats[at].letters)
      and every earlier in 0..at { beats[earlier].letters != beats[at].letters }
  )
}

pub fn Chart.beats_of(self, word: Letters) -> List<Size> {
  claim every at in 0..@beats.size { result.has(at) == (@trio.letters_at(at) == word) }
  claim every at in result { at < @beats.size }

  @beats_where(beat => beat.letters == word)
}

pub fn Chart.beats_where(self, is_wanted: fn(Beat) -> Bool) -> List<Size> {
  claim result == range_list(0, @beats.size).filter(at => is_wanted(@beats[at]))
  claim every later, at in result {
    every earlier in 0..later { result[earlier] < at }
  }

  var found = List<Size>()
  for at, beat in @beats {
    if is_wanted(beat) { found.push(at) }
  }

  found
}

import test_tabs { css, open_tab, wait }
import ./audio/speaker { Speaker }
import ./support/ear { Ear, heard }
import ./support/reading { pots_in, words }
import ./support/steps { open_puzzle }

with test_tabs, Speaker = Ear {}

test "one nudge solves the first puzzle, which then plays from the top" {
  tab = open_puzzle(1)
  expect tab.is_visible("0 of 3 marks hit")
  tab.click(css("#beat-5"))
  tab.click("Right pot later")
  wait(600ms)
  tab.click("Pause")
  expect tab.is_visible("Solved!") and heard() == "OHE PHR OEC"
  tab.click("Next puzzle")
  expect tab.is_visible("Puzzle 1, solved") and words(tab) == "tea butter loaf"
  expect tab.is_visible("Beat 1 of 12")
}

test "choosing a word that's in another pot trades the two" {
  tab = open_puzzle(3)
  expect tab.texts(css(".tray b")) == ["EEL", "FROG", "OTTER", "SNAIL", "RIPPLE"]
  tab.type("Right pot", "EEL")
  expect words(tab) == "frog otter eel"
  tab.type("Left pot", "SNAIL")
  expect words(tab) == "snail otter eel"
}

test "the tray says which pot has each word, in that pot's color" {
  tab = open_puzzle(3)
  tab.type("Left pot", "SNAIL")
  tab.type("Right pot", "EEL")
  expect tab.texts(css(".tray li"))
    == ["EEL right pot", "FROG", "OTTER middle pot", "SNAIL left pot", "RIPPLE"]
  expect [0, 1, 2].flat_map(seat => tab.texts(css(".tray .seat-{seat} b")))
    == ["SNAIL", "OTTER", "EEL"]
}

test "hints set a pot at a time, and starting over doesn't hide that they were used" {
  tab = open_puzzle(3)
  tab.click("Hint")
  expect tab.is_visible("Left pot: SNAIL, starting on beat 5.") and words(tab) == "snail eel otter"
  tab.click("Start over")
  expect words(tab) == "frog eel otter"
  for (field, word, move) in [
    ("Left pot", "SNAIL", "earlier"), ("Middle pot", "RIPPLE", "earlier"),
    ("Right pot", "EEL", "later"),
  ] {
    tab.type(field, word)
    tab.click("{field} {move}")
  }

  expect tab.is_visible("Solved!") and tab.is_visible("Puzzle 3, solved with hints")
}

test "a medal isn't lost to a later hint" {
  tab = open_puzzle(1)
  tab.click("Right pot later")
  tab.click("Start over")
  tab.click("Hint")
  expect tab.is_visible("Solved!") and tab.is_visible("Puzzle 1, solved")
}

test "a reload keeps medals and half-done puzzles, and free play is left alone" {
  tab = open_puzzle(1)
  tab.click("Right pot later")
  tab.click("Next puzzle")
  tab.type("Left pot", "LOAF")
  tab.reload()
  expect words(tab) == "warm oasis mud"
  tab.click("Puzzles")
  expect tab.is_visible("Puzzle 1, solved") and words(tab) == "loaf butter tea"
}

test "two tabs can work on different puzzles without losing each other's medals" {
  (first, second) = (open_puzzle(1), open_puzzle(2))
  second.click("Hint")
  first.click("Right pot later")
  second.click("Hint")
  second.click("Hint")
  expect first.is_visible("Puzzle 1, solved") and first.is_visible("Puzzle 2, solved with hints")
}

test "there are more puzzles after the written ones" {
  tab = open_puzzle(1)
  tab.click("More")
  first_tray = tab.texts(css(".tray b"))
  tab.click("More")
  expect first_tray.size == 8 and tab.texts(css(".tray b")) != first_tray
}

test "the chart flags the marked beats, and a bell rings on just those that are hit" {
  tab = open_puzzle(1)
  expect tab.texts(css(".beat:has(.clue) small")) == ["3", "6", "10"]
  expect tab.texts(css(".beat .clue")) == ["TAR", "TEE", "PEA"]
  expect tab.count(css(".beat .clue.hit")) == 0 and tab.count(css(".geyser")) == 0
  tab.click("Beat 3 wants TAR, missed")
  tab.click("Right pot later")
  wait(2.6s)
  tab.click("Pause")
  expect heard() == "TAA PHR OEC TAR+*! PTA OHT TEE+*! PAR+*"
  expect tab.count(css(".beat .clue.hit")) == 3 and tab.count(css(".geyser")) == 2
}

test "a marked beat that's hit rings its bell, whichever way it's picked" {
  tab = open_puzzle(1)
  for _ in 0..3 { tab.click("Right pot earlier") }
  tab.click("Beat 3 wants TAR, hit")
  tab.click("Hear TAR")
  tab.click(css("#beat-3"))
  for key in ["right", "left"] { tab.press(key) }
  tab.click("Beat 6 wants TEE, missed")
  expect heard() == "TAR+*! TAR+*! TAR+*! PTC TAR+*! TEA+*"
}

test "a bell comes and goes with a change, on a beat that's already cued" {
  (nudges, last_move, expected) =
    each((2, "earlier", "PHA OET TAR+*!"), (3, "later", "PHT OEE TAE"))
  tab = open_puzzle(1)
  for _ in 0..nudges { tab.click("Right pot earlier") }
  tab.click(css("#beat-1"))
  tab.click("Play")
  wait(200ms)
  tab.click("Right pot {last_move}")
  wait(400ms)
  expect heard() == expected
}

test "a mark's letters light up as each pot comes right" {
  tab = open_puzzle(5)
  tab.click("Hint")
  expect tab.texts(css(".mark b")) == ["?OB", "T?N", "AI?", "?IB", "B?T", "TO?"]
  expect tab.texts(css(".mark .matched.seat-0")) == ["T", "A", "B", "T"]
  expect tab.count(css(".mark .matched.seat-2")) == 0
}

test "the chart says when the cycle is too short to reach a mark" {
  tab = open_puzzle(6)
  tab.type("Middle pot", "NET")
  expect tab.texts(css(".out-of-reach"))
    == ["This cycle is too short to reach the mark on beat 18."]
  tab.click(css("[aria-label^='Beat 18 wants']"))
  expect heard() == ""
}

test "a puzzle that's partly right counts its hits, and earns no medal" {
  tab = open_puzzle(1)
  tab.click("Right pot earlier")
  tab.click("Right pot earlier")
  tab.click("Right pot earlier")
  expect tab.is_visible("1 of 3 marks hit") and tab.is_visible("Beat 3 wants TAR, hit")
  expect tab.texts(css(".beat .clue.hit")) == ["TAR"] and tab.is_visible("Puzzle 1, not solved")
}

test "changing games while playing goes on from the other game's first beat" {
  tab = open_tab("/")
  tab.click("Play")
  wait(600ms)
  tab.click("Puzzles")
  wait(400ms)
  tab.click("Pause")
  expect heard() == "MOM+* WAU PHC"
}

test "saved pots that aren't from the tray are set aside, and their medal is kept" {
  tab = open_puzzle(1)
  tab.click("Right pot later")
  saved = tab.stored(:local, "puzzles") else panic("nothing was saved")
  tab.store(:local, "puzzles", saved.replace("crater", "geyser"))
  expect words(tab) == "pot heat crater" and tab.is_visible("0 of 3 marks hit")
  expect tab.is_visible("Puzzle 1, solved")
}

test "hitting the only mark that a short cycle reaches doesn't solve a puzzle" {
  tab = open_puzzle(4)
  for (field, word, move, times) in [
    ("Left pot", "PLANET", "earlier", 2), ("Middle pot", "METEOR", "earlier", 1),
    ("Right pot", "SUN", "later", 1),
  ] {
    tab.type(field, word)
    for _ in 0..times { tab.click("{field} {move}") }
  }

  expect tab.texts(css(".start")) == ["starts on beat 5", "starts on beat 6", "starts on beat 2"]
  expect tab.count(css(".beat")) == 6 and tab.count(css(".beat .clue:not(.hit)")) == 0
  expect tab.is_visible("1 of 5 marks hit") and tab.is_visible("Puzzle 4, not solved")
}

test "changing games just before beat 1 gets its bell right, even if both have the same pots" {
  (from, to, expected) = each(("Puzzles", "Free play", "NIL+*"), ("Free play", "Puzzles", "NIL+*!"))
  tab = open_tab("/?pots=snail.5-ripple.6-eel.2")
  tab.click("Puzzles")
  tab.click("Puzzle 3, not solved")
  for _ in 0..3 { tab.click("Hint") }
  tab.click(from)
  tab.click(css("#beat-30"))
  wait(390ms)
  tab.click(to)
  wait(100ms)
  expect tab.is_visible("Beat 1 of 30") and heard().ends_with(" {expected}")
  expect tab.count(css("#beat-1 .hit")) == expected.bytes.count(byte => byte == '!')
}

test "the first drawn puzzle has the same pots, tray, marks and answer for everyone" {
  tab = open_puzzle(1)
  tab.click("More")
  expect tab.is_visible("13. wild spring") and pots_in(tab) == "fiddle.1-coal.1-crab.1"
  expect tab.texts(css(".tray b")).join(" ") == "WET COAL CRAB GLOW WALTZ FIDDLE PICNIC TORNADO"
  expect tab.texts(css(".mark b")) == ["?OE", "C?T", "BO?", "?AT", "A?T", "RO?"]
  expect tab.texts(css(".mark small")) == [1, 8, 15, 32, 38, 57].map(beat => "beat {beat}")
  for (pot, word) in [("Left pot", "CRAB"), ("Middle pot", "TORNADO"), ("Right pot", "WET")] {
    tab.type(pot, word)
    tab.click("{pot} earlier")
  }

  expect pots_in(tab) == "crab.4-tornado.7-wet.3" and tab.is_visible("Solved!")
}

test "Next puzzle skips one that's solved, and plays on with nothing to undo" {
  tab = open_puzzle(2)
  while not tab.is_visible("Solved!") { tab.click("Hint") }
  tab.click("Pause")
  tab.click("Puzzle 1, not solved")
  tab.click("Right pot later")
  tab.click("Next puzzle")
  expect tab.is_visible("3. pond") and tab.is_visible("Pause") and tab.is_disabled("Undo")
}

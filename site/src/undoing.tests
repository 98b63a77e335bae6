// Undo in puzzles and challenges.
import test_tabs { BrowserTab, css, wait }
import ./audio/speaker { Speaker }
import ./listening { Ear, heard, open_puzzle, pots_in }

with test_tabs, Speaker = Ear {}

// Presses Undo until it's off, and returns the pots that each press gave.
fn undo_all(tab: BrowserTab) -> List<Text> {
  var given = List<Text>()
  while not tab.is_disabled("Undo") {
    tab.click("Undo")
    given.push(pots_in(tab))
  }

  given
}

fn is_erupting(tab: BrowserTab) -> Bool { tab.count(css(".geyser")) > 0 }

fn reload_puzzle_3(tab: BrowserTab) {
  tab.reload()
  tab.click("Puzzles")
  tab.click("Puzzle 3, not solved")
}

test "Undo takes back a trade, a move and a word, and is then off" {
  tab = open_puzzle(3)
  expect pots_in(tab) == "frog.1-eel.1-otter.1" and tab.is_disabled("Undo")
  tab.type("Left pot", "SNAIL")
  tab.click("Left pot earlier")
  tab.type("Middle pot", "SNAIL")
  expect pots_in(tab) == "eel.2-snail.1-otter.1"
  expect undo_all(tab) == ["snail.5-eel.1-otter.1", "snail.1-eel.1-otter.1", "frog.1-eel.1-otter.1"]
}

test "a second Start over isn't a change, and a reload keeps just what Undo put back" {
  tab = open_puzzle(3)
  tab.type("Left pot", "SNAIL")
  tab.click("Left pot earlier")
  for _ in 0..2 { tab.click("Start over") }
  tab.click("Undo")
  expect pots_in(tab) == "snail.5-eel.1-otter.1"
  reload_puzzle_3(tab)
  expect pots_in(tab) == "snail.5-eel.1-otter.1" and tab.is_disabled("Undo")
}

test "a solution that Undo brings back erupts and plays from the top" {
  tab = open_puzzle(1)
  tab.click("Right pot later")
  tab.click("Pause")
  tab.click("Right pot later")
  tab.click(css("#beat-5"))
  expect not is_erupting(tab)
  tab.click("Undo")
  wait(1s)
  expect pots_in(tab) == "pot.1-heat.1-crater.2" and tab.is_visible("Solved!") and is_erupting(tab)
  expect heard() == "OHA PHR OEC TAR+*!"
}

test "Undo takes back a puzzle's hint, which still counts as used, and leaves its medal" {
  tab = open_puzzle(1)
  tab.click("Hint")
  expect undo_all(tab) == ["pot.1-heat.1-crater.1"] and tab.is_visible("0 of 3 marks hit")
  expect tab.is_visible("Puzzle 1, solved with hints")
  tab.click("Puzzle 3, not solved")
  tab.click("Hint")
  expect undo_all(tab) == ["frog.1-eel.1-otter.1"]
  for (pot, word, move) in [
    ("Left pot", "SNAIL", "earlier"), ("Middle pot", "RIPPLE", "earlier"),
    ("Right pot", "EEL", "later"),
  ] {
    tab.type(pot, word)
    tab.click("{pot} {move}")
  }

  expect tab.is_visible("Puzzle 3, solved with hints")
}

test "another tab's change forgets just that puzzle's changes, even if it's taken back" {
  (tab, other) = (open_puzzle(3), open_puzzle(3))
  tab.type("Left pot", "SNAIL")
  tab.click("Puzzle 2, not solved")
  tab.click("Left pot later")
  other.click("Middle pot later")
  other.click("Undo")
  expect undo_all(tab) == ["tea.1-butter.1-loaf.1"]
  tab.click("Puzzle 3, not solved")
  expect pots_in(tab) == "snail.1-eel.1-otter.1" and tab.is_disabled("Undo")
}

test "a Start over in another tab that changes nothing leaves Undo on" {
  (tab, other) = (open_puzzle(3), open_puzzle(3))
  tab.click("Left pot later")
  tab.click("Left pot earlier")
  other.click("Start over")
  expect undo_all(tab) == ["frog.2-eel.1-otter.1", "frog.1-eel.1-otter.1"]
}

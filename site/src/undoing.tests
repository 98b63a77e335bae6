// Undo in puzzles and challenges.
import random
import test_tabs { BrowserTab, css, open_tab, wait }
import ./audio/speaker { Speaker }
import ./support/ear { Ear, heard }
import ./support/reading { is_erupting, medals_in, pots_in, score_in }
import ./support/steps { enter, open_challenge, open_puzzle }
import ./views/pot_controls

with test_tabs, Speaker = Ear {}

// Presses Undo until it's off, and returns the pots that each press gave.
fn undo_all(tab: BrowserTab) -> List<Text> {
  var given = List<Text>()
  while not tab.is_disabled("Undo") {
    tab.click("Undo")
    given.push(pots_in(tab))
  }

  given
}

fn reload_puzzle_3(tab: BrowserTab) {
  tab.reload()
  tab.click("Puzzles")
  tab.click("Puzzle 3, not solved")
}

test "Undo takes back a trade, a move and a word, and is then off" {
  tab = open_puzzle(3)
  expect pots_in(tab) == "frog.1-eel.1-otter.1" and tab.is_disabled("Undo")
  tab.type("Left pot", "SNAIL")
  tab.click("Left pot earlier")
  tab.type("Middle pot", "SNAIL")
  expect pots_in(tab) == "eel.2-snail.1-otter.1"
  expect undo_all(tab) == ["snail.5-eel.1-otter.1", "snail.1-eel.1-otter.1", "frog.1-eel.1-otter.1"]
}

test "a second Start over isn't a change, and a reload keeps just what Undo put back" {
  tab = open_puzzle(3)
  tab.type("Left pot", "SNAIL")
  tab.click("Left pot earlier")
  for _ in 0..2 { tab.click("Start over") }
  tab.click("Undo")
  expect pots_in(tab) == "snail.5-eel.1-otter.1"
  reload_puzzle_3(tab)
  expect pots_in(tab) == "snail.5-eel.1-otter.1" and tab.is_disabled("Undo")
}

test "a solution that Undo brings back erupts and plays from the top" {
  tab = open_puzzle(1)
  tab.click("Right pot later")
  tab.click("Pause")
  tab.click("Right pot later")
  tab.click(css("#beat-5"))
  expect not is_erupting(tab)
  tab.click("Undo")
  wait(1s)
  expect pots_in(tab) == "pot.1-heat.1-crater.2" and tab.is_visible("Solved!") and is_erupting(tab)
  expect heard() == "OHA PHR OEC TAR+*!"
}

test "Undo takes back a puzzle's hint, which still counts as used, and leaves its medal" {
  tab = open_puzzle(1)
  tab.click("Hint")
  expect undo_all(tab) == ["pot.1-heat.1-crater.1"] and tab.is_visible("0 of 3 marks hit")
  expect tab.is_visible("Puzzle 1, solved with hints")
  tab.click("Puzzle 3, not solved")
  tab.click("Hint")
  expect undo_all(tab) == ["frog.1-eel.1-otter.1"]
  for (pot, word, move) in [
    ("Left pot", "SNAIL", "earlier"), ("Middle pot", "RIPPLE", "earlier"),
    ("Right pot", "EEL", "later"),
  ] {
    tab.type(pot, word)
    tab.click("{pot} {move}")
  }

  expect tab.is_visible("Puzzle 3, solved with hints")
}

test "another tab's change forgets just that puzzle's changes, even if it's taken back" {
  (tab, other) = (open_puzzle(3), open_puzzle(3))
  tab.type("Left pot", "SNAIL")
  tab.click("Puzzle 2, not solved")
  tab.click("Left pot later")
  other.click("Middle pot later")
  other.click("Undo")
  expect undo_all(tab) == ["tea.1-butter.1-loaf.1"]
  tab.click("Puzzle 3, not solved")
  expect pots_in(tab) == "snail.1-eel.1-otter.1" and tab.is_disabled("Undo")
}

test "a Start over in another tab that changes nothing leaves Undo on" {
  (tab, other) = (open_puzzle(3), open_puzzle(3))
  tab.click("Left pot later")
  tab.click("Left pot earlier")
  other.click("Start over")
  expect undo_all(tab) == ["frog.2-eel.1-otter.1", "frog.1-eel.1-otter.1"]
}

test "Undo takes back a word and \"Your best\" in a challenge, and the best stays" {
  tab = open_challenge(2)
  for (pot, word) in [("Middle pot", "MACARONI"), ("Left pot", "TACO"), ("Right pot", "SOUP")] {
    tab.type(pot, word)
  }

  expect score_in(tab) == 0
  expect tab.is_visible("These pots don't count: the three lengths must differ.")
  tab.click("Undo")
  expect pots_in(tab) == "taco.1-macaroni.1-butter.1" and score_in(tab) == 2
  expect tab.is_visible("These pots count, with a cycle of 24 beats.")
  tab.click("Your best: 7")
  expect pots_in(tab) == "tea.1-macaroni.1-butter.1" and score_in(tab) == 7
  expect undo_all(tab)
    == ["taco.1-macaroni.1-butter.1", "tea.1-macaroni.1-butter.1", "tea.1-taco.1-butter.1"]
  expect tab.is_visible("Your best: 7") and medals_in(tab) == "Bronze"
}

test "par that Undo brings back erupts, plays from the top and is saved" {
  tab = open_challenge(1)
  tab.click("Right pot later")
  tab.click("Pause")
  tab.click("Right pot later")
  tab.click(css("#beat-5"))
  expect score_in(tab) == 1 and not is_erupting(tab)
  tab.click("Undo")
  wait(1s)
  expect pots_in(tab) == "pot.1-peat.1-crater.2" and score_in(tab) == 6 and is_erupting(tab)
  expect heard() == "OPA PPR OEC TAR+*"
  tab.visit("/?challenge=1")
  expect pots_in(tab) == "pot.1-peat.1-crater.2" and tab.is_disabled("Undo")
}

test "Undo takes back a challenge's hint, which still marks the medals that follow" {
  tab = open_challenge(3)
  tab.click("Hint")
  expect undo_all(tab) == ["net.1-tide.1-lagoon.1"]
  expect medals_in(tab) == "No medal"
  for (pot, word) in [("Left pot", "LOBSTER"), ("Middle pot", "LAGOON"), ("Right pot", "NET")] {
    tab.type(pot, word)
  }

  tab.click("Middle pot earlier")
  expect medals_in(tab) == "Bronze hinted, Silver hinted"
}

test "each puzzle and challenge has its own Undo, and so has free play" {
  tab = open_challenge(3)
  tab.type("Left pot", "LOBSTER")
  enter(tab, "Challenge number", "2")
  expect tab.is_disabled("Undo")
  tab.click("Free play")
  expect tab.is_disabled("Undo")
  tab.click("Left pot later")
  tab.click("Puzzles")
  tab.click("Puzzle 3, not solved")
  tab.type("Left pot", "SNAIL")
  tab.click("Challenges")
  enter(tab, "Challenge number", "3")
  expect undo_all(tab) == ["net.1-tide.1-lagoon.1"]
  tab.click("Puzzles")
  expect pots_in(tab) == "snail.1-eel.1-otter.1" and undo_all(tab) == ["frog.1-eel.1-otter.1"]
  tab.click("Free play")
  expect pots_in(tab) == "warm.3-oasis.1-mud.1" and undo_all(tab) == ["warm.2-oasis.1-mud.1"]
}

test "another tab turns Undo off only in the challenge that it changes" {
  (tab, other) = (open_challenge(3), open_challenge(2))
  tab.type("Left pot", "LOBSTER")
  other.type("Middle pot", "MACARONI")
  expect not tab.is_disabled("Undo")
  enter(other, "Challenge number", "3")
  other.click("Middle pot later")
  expect pots_in(tab) == "lobster.1-tide.2-lagoon.1" and tab.is_disabled("Undo")
  other.click("Undo")
  expect pots_in(tab) == "lobster.1-tide.1-lagoon.1" and tab.is_disabled("Undo")
}

test "Undo goes back through 120 changes" {
  set_time_limit(2m)
  tab = if each(true, false) { open_puzzle(3) } else { open_challenge(3) }
  var earlier = List<Text>()
  for change in 0..120 {
    earlier.push(pots_in(tab))
    tab.click(css(".control.seat-{change % 7 % 3} [aria-label$=later]"))
  }

  expect undo_all(tab) == earlier.reversed()
}

test "Undo works when nothing can be saved" {
  tab = if each(true, false) { open_puzzle(3) } else { open_challenge(3) }
  opening = pots_in(tab)
  tab.set_storage_full(true)
  tab.click("Left pot later")
  moved = pots_in(tab)
  tab.click("Start over")
  expect moved != opening and undo_all(tab) == [moved, opening]
}

test "each run of keys is one change, so Undo never stops on a word that was only passed" {
  (tab, expected) = if each(true, false) {
    (open_puzzle(3), "frog.1-ripple.1-otter.2 frog.1-eel.1-otter.2 frog.1-eel.1-otter.1")
  } else {
    (open_challenge(3), "net.1-lobster.1-lagoon.2 net.1-tide.1-lagoon.2 net.1-tide.1-lagoon.1")
  }

  tab.click("Right pot later")
  for run in ["down down down down", "up up up"] {
    tab.focus("Middle pot")
    for key in "{run} tab".words() { tab.press(key) }
  }

  expect undo_all(tab).join(" ") == expected
}

test "a run of keys that ends where it began isn't a change" {
  tab = if each(true, false) { open_puzzle(3) } else { open_challenge(3) }
  opening = pots_in(tab)
  tab.click("Right pot later")
  tab.focus("Middle pot")
  for key in "down down up up tab".words() { tab.press(key) }
  expect undo_all(tab) == [opening]
}

test "two picks with the mouse on one chooser are two changes" {
  tab = open_puzzle(3)
  for word in ["SNAIL", "RIPPLE"] { tab.type("Left pot", word) }
  expect undo_all(tab) == ["snail.1-eel.1-otter.1", "frog.1-eel.1-otter.1"]
}

test "Undo of a run of keys stops at what another tab did meanwhile" {
  (tab, other) = (open_puzzle(3), open_puzzle(3))
  tab.press_in("Middle pot", "end")
  other.click("Left pot later")
  for _ in 0..2 { tab.press("up") }
  expect undo_all(tab) == ["frog.2-ripple.1-otter.1"]
}

test "Undo plays a solution from the top even when it replaces another" {
  tab = open_tab("/?challenge=3")
  for (pot, word) in [("Left pot", "LOBSTER"), ("Middle pot", "LAGOON"), ("Right pot", "NET")] {
    tab.type(pot, word)
  }

  // Seven letters share no factor with six or three, so any start of LOBSTER is as good.
  for move in ["Middle pot earlier", "Middle pot earlier", "Pause", "Left pot later"] {
    tab.click(move)
  }

  tab.click(css("#beat-5"))
  expect score_in(tab) == 12 and tab.is_visible("Play")
  tab.click("Undo")
  expect score_in(tab) == 12 and tab.is_visible("Pause") and tab.is_visible("Beat 1 of 42")
}

// Places 0 and 1 are puzzles 2 and 3, and places 2 and 3 are the challenges with those numbers.
fn go_to(tab: BrowserTab, place: Int) {
  tab.click(if place < 2 { "Puzzles" } else { "Challenges" })
  number = 2 + place % 2
  if place < 2 {
    tab.click(css(".pip", text: "{number}"))
  } else {
    enter(tab, "Challenge number", "{number}")
  }
}

fn change_at_random(tab: BrowserTab, edit rng: random.Rng) {
  (chooser, tray) = (pot_controls.names[rng.below(3)], tab.texts(css(".tray b")))
  match rng.below(6) {
    0 => tab.click("{chooser} earlier")
    1 | 2 => tab.type(chooser, tray[rng.below(tray.size)])
    3 => {
      tab.focus(chooser)
      for _ in 0..=rng.below(4) { tab.press(["up", "down", "home", "end"][rng.below(4)]) }
      tab.press("tab")
    }
    else => {
      offered = tab.texts(css(".cards button:enabled"))
        .filter(label => label is "Hint" | "Start over" or label.starts_with("Your best"))
      tab.click(offered[rng.below(offered.size)])
    }
  }
}

test "random play in two tabs has the pots and the Undo that a plain model does" {
  set_time_limit(2m)
  var rng = random.new(each(0..4))
  tabs = [open_tab("/"), open_tab("/")]
  var pots: List<Text> = [
    "tea.1-butter.1-loaf.1", "frog.1-eel.1-otter.1", "tea.1-taco.1-butter.1",
    "net.1-tide.1-lagoon.1",
  ]

  // Each tab has a stack of earlier pots for each place.
  var stacks = List.filled(2, List.filled(4, List<Text>()))
  for _ in 0..14 {
    (who, place) = (rng.below(2), rng.below(4))
    tab = tabs[who]
    if rng.below(10) == 0 {
      tab.reload()
      for edit stack in stacks[who] { stack.clear() }
    }

    go_to(tab, place)
    for _ in 0..=rng.below(5) {
      before = copy pots[place]
      expect pots_in(tab) == before and tab.is_disabled("Undo") == stacks[who][place].is_empty()
      if rng.below(5) < 2 and stacks[who][place].pop() is some(earlier) {
        tab.click("Undo")
        expect pots_in(tab) == earlier
      } else {
        change_at_random(tab, edit rng)
        if pots_in(tab) != before { stacks[who][place].push(before) }
      }

      pots[place] = pots_in(tab)
      if pots[place] != before { stacks[1 - who][place].clear() }
    }
  }

  expect tabs[0].stored(:local, "pots") is none and tabs[0].stored(:local, "best") is none
}

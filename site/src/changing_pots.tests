// Changing the pots while they play.
import random
import test_tabs { BrowserTab, css, open_tab, wait }
import ./audio/speaker { Speaker }
import ./game { Mode }
import ./lexicon { capitals }
import ./support/ear { Ear, gaps, heard, recording }
import ./support/reading { score_in, trio_in }
import ./trio { Seat, Trio }

with test_tabs, Speaker = Ear {}

// Presses Play, and returns when the first beat is heard.
fn start_playing(tab: BrowserTab) {
  tab.click("Play")
  while recording().is_empty() { wait(10ms) }
}

// A selector is found far sooner than a label, which counts when there are hundreds of clicks.
fn nudge(tab: BrowserTab) { tab.click(css("[aria-label='Left pot later']")) }

// Reads the lit column in the notation of `heard`, and checks that the pots show the same.
fn shown(tab: BrowserTab) -> Text {
  lit = ".beat[aria-selected=true]"
  letters = tab.texts(css("{lit} .cell")).join("")
  chords = tab.count(css("{lit}.spelled"))
  expect tab.texts(css(".letter")).join("") == letters and tab.count(css(".singing")) == 3 * chords
  letters
    + "+".repeat(chords)
    + "*".repeat(tab.count(css("{lit} .fresh")))
    + "!".repeat(tab.count(css("{lit} .hit")))
}

fn lit_words(tab: BrowserTab) -> List<Text> {
  tab.click("Word list")
  tab.texts(css("dialog mark"))
}

fn expect_steady(gap: Duration) {
  expect not heard().contains("cut off")
  expect gaps() == List.filled(gaps().size, gap)
}

test "a change in good time is drawn at once, and heard on the next beat" {
  tab = open_tab("/")
  start_playing(tab)
  wait(11 * 400ms - 350ms)
  nudge(tab)
  expect tab.texts(css("#beat-12 .cell")) == ["A", "A", "D"] and shown(tab) == "WOU"
  wait(760ms)
  expect heard().ends_with("AOU AAD RSM")
  expect_steady(400ms)
}

test "a beat keeps its old letters if a change comes too late for it" {
  tab = open_tab("/")
  start_playing(tab)
  wait(11 * 400ms - 10ms)
  nudge(tab)
  wait(20ms)
  expect shown(tab) == "RAD+*"
  wait(400ms)
  expect shown(tab) == "RSM" and heard().ends_with("AOU RAD+* RSM")
  expect lit_words(tab) == ["MID", "MOM", "RAD", "RIM"]
  expect_steady(400ms)
}

test "81 clicks leave the rhythm steady" with Speaker = Ear { delay: each(0ms, 200ms, 400ms) } {
  set_time_limit(2m)
  tab = open_tab("/")
  start_playing(tab)
  for click in 0..81 {
    wait(600ms + click * 137 % 401 * 1ms)
    nudge(tab)
  }

  wait(1s)
  expect_steady(400ms)
  expect tab.texts(css(".start"))[0] == "starts on beat 3"
  expect tab.texts(css(".cell.seat-0")).join("") == "RMWA".repeat(15)
}

test "ten beats go by during 121 clicks in four seconds" {
  set_time_limit(2m)
  tab = open_tab("/")
  start_playing(tab)
  for _ in 0..121 {
    nudge(tab)
    wait(33ms)
  }

  wait(7ms)
  expect gaps() == List.filled(10, 400ms) and not heard().contains("cut off")
  expect tab.is_visible("Beat 11 of 60") and tab.texts(css(".start"))[0] == "starts on beat 3"
}

test "a change while paused is drawn at once, and makes no sound" {
  tab = open_tab("/")
  nudge(tab)
  expect shown(tab) == "ROM" and tab.is_visible("Beat 1 of 60")
  wait(2s)
  expect heard() == ""
}

// Plays until just before beat 4, which is RIM, and then makes the cycle 12 beats long.
fn change_too_late() -> BrowserTab {
  tab = open_tab("/")
  start_playing(tab)
  wait(3 * 400ms - 10ms)
  tab.type("Middle pot", "lava")
  tab.press("enter")
  tab
}

test "a late change shows in its control at once, and in the chart after the beat that it missed" {
  tab = change_too_late()
  expect tab.value("Middle pot") == "lava"
  wait(400ms)
  expect shown(tab) == "RIM+*" and tab.is_visible("Beat 4 of 60")
  expect tab.is_visible("2 so far this cycle") and tab.texts(css(".word.now")) == ["RIM"]
  wait(10ms)
  expect shown(tab) == "MLU" and tab.is_visible("Beat 5 of 12")
}

test "the score, the vocabulary and the timeline wait with the chart for a late change" {
  tab = change_too_late()
  wait(400ms)
  expect score_in(tab) == 12 and tab.count(css("td .word")) == 12
  expect tab.attribute(css(".overview .track"), "d") == "M0 5H60"
  wait(10ms)
  expect score_in(tab) == 3
  expect tab.texts(css("td .word")) == ["RAM", "WAD", "RAD"]
  expect tab.attribute(css(".overview .track"), "d") == "M0 5H12"
}

test "a late change shows on the puzzle's card at once, and the beat that it missed keeps its bell" {
  tab = open_tab("/")
  tab.click("Puzzles")
  for _ in 0..3 { tab.click("Right pot earlier") }
  start_playing(tab)
  wait(2 * 400ms - 10ms)
  tab.click("Right pot later")
  expect tab.is_visible("0 of 3 marks hit") and tab.is_visible("Beat 3 wants TAR, missed")
  wait(10ms)
  expect shown(tab) == "TAR+*!" and heard() == "PHT OEE TAR+*!"
}

test "Pause draws a late change, and Play goes on with it" {
  tab = change_too_late()
  tab.click("Pause")
  expect shown(tab) == "AVD" and tab.is_visible("Beat 3 of 12")
  tab.click("Play")
  wait(100ms)
  expect heard() == "MOM+* WAU ASD RAM+*"
}

test "a beat that's clicked on a held chart sounds from the new one, even past its end" {
  tab = change_too_late()
  tab.click(css("#beat-52"))
  expect shown(tab) == "RAM+*" and tab.is_visible("Beat 4 of 12")
  wait(400ms)
  expect heard() == "MOM+* WAU ASD RAM+* MLU"
}

test "changing games doesn't wait for a late change, or lose it" {
  tab = change_too_late()
  tab.click("Puzzles")
  expect shown(tab) == "PHC"
  wait(100ms)
  expect heard() == "MOM+* WAU ASD PHC"
  tab.click("Free play")
  expect shown(tab) == "MLM"
}

test "a puzzle that's solved during play goes to the top on the first beat that can still change" {
  (warning, lit, expected) =
    each((200ms, "PHR", "PHC OER PHR OEC TAR+*!"), (10ms, "OER", "PHC OER TAA PHR OEC"))
  tab = open_tab("/")
  tab.click("Puzzles")
  start_playing(tab)
  wait(2 * 400ms - warning)
  tab.click("Right pot later")
  expect tab.is_visible("Solved!") and shown(tab) == lit
  wait(warning + 2 * 400ms)
  expect heard() == expected
  expect_steady(400ms)
}

test "reaching par during play goes to the top on the first beat that can still change" {
  (warning, expected) = each((200ms, "PPC OER PPR OEC TAR+*"), (10ms, "PPC OER TAA PPR OEC"))
  tab = open_tab("/?challenge=1")
  start_playing(tab)
  wait(2 * 400ms - warning)
  tab.click("Right pot later")
  expect tab.is_visible("That's par!") and score_in(tab) == 6
  wait(warning + 2 * 400ms)
  expect heard() == expected
  expect_steady(400ms)
}

test "putting back a best that's at par plays from the top, and cuts off nothing" {
  tab = open_tab("/?challenge=1")
  tab.click("Right pot later")
  while recording().is_empty() { wait(10ms) }
  tab.click("Start over")
  wait(2 * 400ms + 100ms)
  tab.click("Your best: 6")
  wait(2 * 400ms)
  expect heard() == "PPR OER TAA PPR OEC"
  expect_steady(400ms)
}

test "Undo to a solution goes to the top on the first beat that can still change" {
  (warning, expected) = each((200ms, "PPR OER PPR OEC TAR+*"), (10ms, "PPR OER TAA PPR OEC"))
  tab = open_tab("/?challenge=1")
  tab.click("Right pot later")
  while recording().is_empty() { wait(10ms) }
  tab.click("Start over")
  wait(2 * 400ms - warning)
  tab.click("Undo")
  wait(warning + 2 * 400ms)
  expect heard() == expected
  expect_steady(400ms)
}

test "a change from another tab spares a beat too" {
  (tab, other) = (open_tab("/"), open_tab("/"))
  start_playing(tab)
  wait(3 * 400ms - 10ms)
  nudge(other)
  wait(10ms)
  expect shown(tab) == "RIM+*"
  wait(400ms)
  expect heard() == "MOM+* WAU ASD RIM+* RSU"
  expect_steady(400ms)
}

type Change = arrow(Seat) | word(Seat, Text) | suggested | taken_back | undone

// Puzzle 3 and challenge 3 have these in their trays.
fn words_for(mode: Mode) -> List<Text> {
  if mode == :challenges {
    ["net", "boat", "lagoon", "lobster"]
  } else {
    ["eel", "frog", "otter", "ripple"]
  }
}

fn draw_change(edit rng: random.Rng, mode: Mode) -> Change {
  seat = trio.seats[rng.below(3)]
  match rng.below(7) {
    0 | 1 => :arrow(seat)
    2 | 3 => :word(seat, words_for(mode)[rng.below(4)])
    4 => :suggested
    5 => :taken_back
    else => :undone
  }
}

// Each game has its own ways to choose a word, to be given some, and to go back.
fn make(tab: BrowserTab, change: Change, has_tray: Bool) {
  match change {
    :arrow(seat) => {
      before = trio_in(tab).pots[seat]
      tab.click(css(".control.seat-{seat} [aria-label$=later]"))
      expect trio_in(tab).pots[seat].start == (before.start + 1) % before.word.size
    }
    :word(seat, word) => {
      tab.type(css(".control.seat-{seat} .pot-word"), capitals(word))
      if not has_tray { tab.press("enter") }
      expect trio_in(tab).pots[seat].word == word
    }
    :suggested => click_if_offered(tab, if has_tray { "Hint" } else { "Surprise me" })
    :taken_back => if has_tray { tab.click("Start over") } else { click_if_offered(tab, "Undo") }
    :undone => click_if_offered(tab, "Undo")
  }
}

fn click_if_offered(tab: BrowserTab, label: Str) {
  button = css("button:enabled", text: label)
  if tab.count(button) > 0 { tab.click(button) }
}

fn expect_drawn(tab: BrowserTab, pots: Trio) {
  columns = List.filled_by(pots.cycle(), beat => capitals(pots.letters_at(beat)))
  expect tab.texts(css(".cell")).join("") == columns.join("")
}

data Asked { pots: Trio, at: Duration }

// A change that's this far ahead of the output's lag is surely in time.
const ample = 60ms

test "every beat is heard once, on time and as it's shown, however the pots are changed"
    with Speaker = Ear { delay: each(0ms, 200ms, 500ms) } {
  set_time_limit(3m)
  (tempo, mode) = (each(60, 150, 300), each(Mode.free, Mode.puzzles, Mode.challenges))
  var rng = random.new(tempo + Speaker.delay.ms())
  steps = List.filled_by(16, _ => (rng.below(60) * 10ms, some(draw_change(edit rng, mode))))
  tab = open_tab(if mode == :challenges { "/?challenge=3" } else { "/" })
  if mode == :puzzles {
    tab.click("Puzzles")
    tab.click("Puzzle 3, not solved")
  }

  tab.type("Tempo", "{tempo}")
  var history: List<Asked> = [Asked { pots: trio_in(tab), at: speaker.now() }]
  start_playing(tab)
  var due = speaker.now() + 1m / tempo, beat = 0, solutions = 0

  // The last step only listens.
  for (pause, change) in steps + [(Speaker.delay + ample + 1m / tempo, none)] {
    until = speaker.now() + pause
    while due <= until {
      wait(due - speaker.now())
      picture = shown(tab)
      expect recording().last().map(it => (it.text(), it.at)) == some((picture, due))

      // It's the next beat of the latest pots that came in time, or a solved puzzle's first.
      number = tab.texts(css(".beat[aria-selected=true] small"))[0].to_int() else panic("no number")
      latest = history.count(asked => asked.at + Speaker.delay + ample <= due) - 1
      expect history[latest..].any(asked => {
        picture.starts_with(capitals(asked.pots.letters_at(number - 1)))
          and (number - 1 == (beat + 1) % asked.pots.cycle() or (number == 1 and solutions > 0))
      })

      beat = number - 1
      due += 1m / tempo
    }

    wait(until - speaker.now())
    make(tab, change else break, mode != :free)
    pots = trio_in(tab)
    if pots == history.last()?.pots { continue }
    history.push(Asked { pots, at: until })
    solutions += tab.count(css(".solved"))
    if until + Speaker.delay + ample <= due { expect_drawn(tab, pots) }
  }

  expect_steady(1m / tempo)
  expect_drawn(tab, history[history.size - 1].pots)
}

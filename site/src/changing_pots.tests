// Changing the pots while they play.
import test_tabs { BrowserTab, css, open_tab, wait }
import ./audio/speaker { Speaker }
import ./listening { Ear, gaps, heard, recording }

with test_tabs, Speaker = Ear {}

// Presses Play, and returns when the first beat is heard.
fn start_playing(tab: BrowserTab) {
  tab.click("Play")
  while recording().is_empty() { wait(10ms) }
}

// A selector is found far sooner than a label, which counts when there are hundreds of clicks.
fn nudge(tab: BrowserTab) { tab.click(css("[aria-label='Left pot later']")) }

// Reads the lit column in the notation of `heard`, and checks that the pots show the same.
fn shown(tab: BrowserTab) -> Text {
  lit = ".beat[aria-selected=true]"
  letters = tab.texts(css("{lit} .cell")).join("")
  chords = tab.count(css("{lit}.spelled"))
  expect tab.texts(css(".letter")).join("") == letters and tab.count(css(".singing")) == 3 * chords
  letters
    + "+".repeat(chords)
    + "*".repeat(tab.count(css("{lit} .fresh")))
    + "!".repeat(tab.count(css("{lit} .hit")))
}

fn lit_words(tab: BrowserTab) -> List<Text> {
  tab.click("Word list")
  tab.texts(css("dialog mark"))
}

fn expect_steady(gap: Duration) {
  expect not heard().contains("cut off")
  expect gaps() == List.filled(gaps().size, gap)
}

test "a change in good time is drawn at once, and heard on the next beat" {
  tab = open_tab("/")
  start_playing(tab)
  wait(11 * 400ms - 350ms)
  nudge(tab)
  expect tab.texts(css("#beat-12 .cell")) == ["A", "A", "D"] and shown(tab) == "WOU"
  wait(760ms)
  expect heard().ends_with("AOU AAD RSM")
  expect_steady(400ms)
}

test "a beat keeps its old letters if a change comes too late for it" {
  tab = open_tab("/")
  start_playing(tab)
  wait(11 * 400ms - 10ms)
  nudge(tab)
  wait(20ms)
  expect shown(tab) == "RAD+*"
  wait(400ms)
  expect shown(tab) == "RSM" and heard().ends_with("AOU RAD+* RSM")
  expect lit_words(tab) == ["MID", "MOM", "RAD", "RIM"]
  expect_steady(400ms)
}

test "81 clicks leave the rhythm steady" with Speaker = Ear { lag: each(0ms, 200ms, 400ms) } {
  set_time_limit(2m)
  tab = open_tab("/")
  start_playing(tab)
  for click in 0..81 {
    wait(600ms + click * 137 % 401 * 1ms)
    nudge(tab)
  }

  wait(1s)
  expect_steady(400ms)
  expect tab.texts(css(".start"))[0] == "starts on beat 3"
  expect tab.texts(css(".cell.seat-0")).join("") == "RMWA".repeat(15)
}

test "ten beats go by during 121 clicks in four seconds" {
  set_time_limit(2m)
  tab = open_tab("/")
  start_playing(tab)
  for _ in 0..121 {
    nudge(tab)
    wait(33ms)
  }

  wait(7ms)
  expect gaps() == List.filled(10, 400ms) and not heard().contains("cut off")
  expect tab.is_visible("Beat 11 of 60") and tab.texts(css(".start"))[0] == "starts on beat 3"
}

test "a change while paused is drawn at once, and makes no sound" {
  tab = open_tab("/")
  nudge(tab)
  expect shown(tab) == "ROM" and tab.is_visible("Beat 1 of 60")
  wait(2s)
  expect heard() == ""
}

// Helpers for the page tests, which set the pots up and listen to them.
import test_tabs { BrowserTab, css, open_tab }
import ./audio/notes { Sound }
import ./audio/speaker { Speaker, Wanted }
import ./lexicon
import ./trio

with Speaker = Ear {}

pub data Heard { sounds: List<Sound>, at: Duration, is_cut_off: Bool = false }

// A speaker whose sounds take `delay` to arrive. Silencing one that has set out only cuts it off.
pub data Ear { delay: Duration = 0s, beats: List<Heard> = [] }

pub Ear is Speaker {
  fn wake(self) {}

  fn lag(self) -> Duration? { @delay }

  fn play(edit self, sounds: List<Sound>, wanted: Wanted) -> Duration {
    soonest = speaker.now() + @delay
    due = if wanted is :cued(at) { max(at, soonest) } else { soonest }
    @beats.push(Heard { sounds, at: due })
    due
  }

  fn replace(edit self, due: Duration, sounds: List<Sound>) -> Bool {
    if @is_too_late(due) { return false }
    @beats[@order_of(due)].sounds = sounds
    true
  }

  fn withdraw(edit self, due: Duration) -> Bool {
    if @is_too_late(due) { return false }
    _ = @beats.remove(@order_of(due))
    true
  }

  fn cancel(edit self, due: Duration) {
    order = @order_of(due)
    if due < speaker.now() + @delay {
      @beats[order].is_cut_off = true
    } else {
      _ = @beats.remove(order)
    }
  }

  fn set_muted(self, _is_muted: Bool) {}
}

fn Ear.is_too_late(self, due: Duration) -> Bool { due < speaker.now() + @delay + 30ms }

fn Ear.order_of(self, due: Duration) -> Size {
  @beats.find_last_where(beat => beat.at == due) else panic("no beat is due at {due}")
}

// Each beat that has reached the ear so far.
pub fn recording() -> List<Heard> { Speaker.beats.filter(beat => beat.at <= speaker.now()) }

pub fn gaps() -> List<Duration> {
  beats = recording()
  List.filled_by(beats.size - 1, order => beats[order + 1].at - beats[order].at)
}

// The recording as text, such as "BAT+* AAE BAT+", where + is a chord, * a sparkle and ! a bell.
pub fn heard() -> Text { recording().map(beat => beat.text()).join(" ") }

pub fn Heard.text(self) -> Text {
  @sounds.map(transcribe).join("") + if @is_cut_off { "(cut off)" } else { "" }
}

fn transcribe(sound: Sound) -> Text {
  match sound {
    :plop(_, letter, _) => lexicon.capitals([letter])
    :chord(_) => "+"
    :sparkle(_) => "*"
    :bell => "!"
  }
}

pub fn words(tab: BrowserTab) -> Text {
  ["Left pot", "Middle pot", "Right pot"].map(field => tab.value(field)).join(" ")
}

// The pots as their controls have them, such as "snail.5-ripple.1-otter.1".
pub fn pots_in(tab: BrowserTab) -> Text {
  starts = tab.texts(css(".start")).map(text => text.replace("starts on ", "").replace("beat ", ""))
  trio.seats.map(seat => "{tab.value(css(".seat-{seat} .pot-word"))}.{starts[seat]}").join("-")
}

pub fn open_puzzle(which: Int, browser: Str = "tab") -> BrowserTab {
  tab = open_tab("/", browser: browser)
  tab.click("Puzzles")
  tab.click("Puzzle {which}, not solved")
  tab
}

pub fn open_challenge(which: Int, browser: Str = "tab") -> BrowserTab {
  tab = open_tab("/", browser: browser)
  tab.click("Challenges")
  enter(tab, "Challenge number", "{which}")
  tab
}

pub fn enter(tab: BrowserTab, field: Str, word: Str) {
  tab.type(field, word)
  tab.press("enter")
}

// Puts three words in the pots of a page that has just opened, all starting on beat 1.
pub fn fill_pots(tab: BrowserTab, left: Str, middle: Str, right: Str) {
  tab.click("Left pot earlier")
  for (field, word) in [("Left pot", left), ("Middle pot", middle), ("Right pot", right)] {
    enter(tab, field, word)
  }
}

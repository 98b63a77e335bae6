// Helpers for the page tests, which set the pots up and listen to them.
import test_tabs { BrowserTab }
import ./audio/notes { Sound }
import ./audio/speaker { Speaker }
import ./lexicon

pub data Ear {}

pub Ear is Speaker {
  fn wake(self) {}
  fn play(self, _sounds: List<Sound>, _at: Duration) {}
  fn cancel(self) {}
  fn set_muted(self, _is_muted: Bool) {}
}

pub data Heard { sounds: List<Sound>, at: Duration }

// Each beat that the speaker was given and that wasn't taken back. While the pots are playing, the
// last of these is still to come, so pause them first.
pub fn recording() -> List<Heard> {
  plays = Speaker.play.calls
  var beats = List<Heard>()
  for order, play in plays {
    next = plays.get(order + 1)?.start_index else Int.max_value()
    if Speaker.cancel.calls.any(cancel => play.start_index < cancel.start_index < next) { continue }
    beats.push(Heard { sounds: play.args.sounds, at: play.args.at })
  }

  beats
}

// The recording as text, such as "BAT+* AAE BAT+", where + is a chord, * a sparkle and ! a bell.
pub fn heard() -> Text {
  recording().map(beat => beat.sounds.map(transcribe).join("")).join(" ")
}

fn transcribe(sound: Sound) -> Text {
  match sound {
    :plop(_, letter, _) => lexicon.capitals([letter])
    :chord(_) => "+"
    :sparkle(_) => "*"
    :bell => "!"
  }
}

pub fn words(tab: BrowserTab) -> Text {
  ["Left pot", "Middle pot", "Right pot"].map(field => tab.value(field)).join(" ")
}

// Puts three words in the pots of a page that has just opened, all starting on beat 1.
pub fn fill_pots(tab: BrowserTab, left: Str, middle: Str, right: Str) {
  tab.click("Left pot earlier")
  for (field, word) in [("Left pot", left), ("Middle pot", middle), ("Right pot", right)] {
    tab.type(field, word)
    tab.press("enter")
  }
}

// A fake speaker for the page tests, and ways to read what it has played.
import ../audio/notes { Sound }
import ../audio/speaker { Speaker, Wanted }
import ../lexicon

with Speaker = Ear {}

pub data Heard { sounds: List<Sound>, at: Duration, is_cut_off: Bool = false }

// A speaker whose sounds take `delay` to arrive. Silencing one that has set out only cuts it off.
pub data Ear { delay: Duration = 0s, beats: List<Heard> = [] }

pub Ear is Speaker {
  fn wake(self) {}

  fn lag(self) -> Duration? { @delay }

  fn play(edit self, sounds: List<Sound>, wanted: Wanted) -> Duration {
    soonest = speaker.now() + @delay
    due = if wanted is :cued(at) { max(at, soonest) } else { soonest }
    @beats.push(Heard { sounds, at: due })
    due
  }

  fn replace(edit self, due: Duration, sounds: List<Sound>) -> Bool {
    if @is_too_late(due) { return false }
    @beats[@order_of(due)].sounds = sounds
    true
  }

  fn withdraw(edit self, due: Duration) -> Bool {
    if @is_too_late(due) { return false }
    _ = @beats.remove(@order_of(due))
    true
  }

  fn cancel(edit self, due: Duration) {
    order = @order_of(due)
    if due < speaker.now() + @delay {
      @beats[order].is_cut_off = true
    } else {
      _ = @beats.remove(order)
    }
  }

  fn set_muted(self, _is_muted: Bool) {}
}

fn Ear.is_too_late(self, due: Duration) -> Bool { due < speaker.now() + @delay + 30ms }

fn Ear.order_of(self, due: Duration) -> Size {
  @beats.find_last_where(beat => beat.at == due) else panic("no beat is due at {due}")
}

// Each beat that has reached the ear so far.
pub fn recording() -> List<Heard> { Speaker.beats.filter(beat => beat.at <= speaker.now()) }

pub fn gaps() -> List<Duration> {
  beats = recording()
  List.filled_by(beats.size - 1, order => beats[order + 1].at - beats[order].at)
}

// The recording as text, such as "BAT+* AAE BAT+", where + is a chord, * a sparkle and ! a bell.
pub fn heard() -> Text { recording().map(beat => beat.text()).join(" ") }

pub fn Heard.text(self) -> Text {
  @sounds.map(transcribe).join("") + if @is_cut_off { "(cut off)" } else { "" }
}

fn transcribe(sound: Sound) -> Text {
  match sound {
    :plop(_, letter, _) => lexicon.capitals([letter])
    :chord(_) => "+"
    :sparkle(_) => "*"
    :bell => "!"
  }
}

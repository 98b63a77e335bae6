// Plays the chart, a beat at a time.
import ./audio/notes
import ./audio/speaker { Speaker }
import ./collection
import ./game

// In beats a minute.
pub const slowest = 60
pub const fastest = 300

pub type Tempo = Int where slowest <= it <= fastest

// The speaker needs this much warning to begin a sound on time.
const lead = 60ms

pub var is_playing = false
pub var is_muted = false
pub var tempo: Tempo = 150

// This counts every beat that has sounded, so that the picture can start its splashes again.
pub var pulse = 0

// The beat that sounded last, or none if the pots are waiting at the top of the cycle.
var sounded: Size? = none
var next_due = speaker.now()

// Whether the speaker has a beat that the picture hasn't shown yet.
var is_queued = false

pub live position: Size = (@sounded else 0) % game.cycle.beats.size
live upcoming: Size = if @sounded is none { 0 } else { (@position + 1) % game.cycle.beats.size }

pub fn toggle() {
  Speaker.wake()
  @is_playing = not @is_playing
  @next_due = speaker.now()
}

pub fn rewind() { @sounded = none }

pub fn play_from_top() {
  rewind()
  if not @is_playing { toggle() }
}

// Sounds one beat at once. If the pots are playing, they go on from there.
pub fn go_to(beat: Size) {
  Speaker.wake()
  take_back()
  Speaker.play(notes.sounds_at(game.cycle, game.marks, beat), speaker.now())
  @next_due = speaker.now() + 1m / @tempo
  show(beat)
}

pub fn set_tempo(beats_a_minute: Tempo) { @tempo = beats_a_minute }

pub fn toggle_mute() {
  @is_muted = not @is_muted
  Speaker.wake()
  Speaker.set_muted(@is_muted)
}

// The speaker is given each beat early, so that it's exactly on time, but never more than one. If
// anything changes during the wait, that beat is taken back, so nothing is heard from an old chart.
task keep_time {
  restart on @is_playing, @pulse, @upcoming, game.pots, game.marks

  take_back()
  if not @is_playing { return }

  // After a stall, the rhythm goes on from now, and doesn't rush to catch up.
  @next_due = max(@next_due, speaker.now() + lead)
  Speaker.play(notes.sounds_at(game.cycle, game.marks, @upcoming), @next_due)
  @is_queued = true
  await sleep(@next_due - speaker.now())

  // Showing this beat starts the task again for the next one.
  @is_queued = false
  @next_due += 1m / @tempo
  show(@upcoming)
}

fn take_back() {
  if @is_queued { Speaker.cancel() }
  @is_queued = false
}

fn show(beat: Size) {
  @sounded = beat
  @pulse += 1
  collection.hear(game.cycle.beats[beat])
}

// Plays the chart, a beat at a time.
import ./audio/notes
import ./audio/speaker { Speaker }
import ./chart { Chart }
import ./collection
import ./game
import ./puzzle { Mark }

// In beats a minute.
pub const slowest = 60
pub const fastest = 300

pub type Tempo = Int where slowest <= it <= fastest

// The speaker needs this much warning to begin a sound on time.
const lead = 60ms

// It's given each beat this long before the sound has to set out, so a busy page doesn't delay one.
const notice = 500ms

// A beat that the speaker has been given. It keeps the chart and the marks that its sounds came
// from, and `next` is the beat that follows it.
data Cue { chart: Chart, marks: List<Mark>, beat: Size, next: Size, due: Duration }

fn Cue.new(beat: Size, due: Duration) -> Cue {
  Cue { chart: game.cycle, marks: game.marks, beat, next: beat + 1, due }
}

fn Cue.is_current(self) -> Bool { @chart.trio == game.pots and @marks == game.marks }

pub var is_playing = false
pub var is_muted = false
pub var tempo: Tempo = 150

// This counts every beat that has sounded, so that the picture can start its splashes again.
pub var pulse = 0

// The beat that the playhead is on, and the one that it lands on next. Both wrap around the cycle.
var sounded: Size = 0
var upcoming: Size = 0
var next_due = speaker.now()

// The beats that the speaker has and the picture hasn't shown yet, soonest first.
var cues: List<Cue> = []

// An older chart, which stays drawn for a beat that a change came too late for.
var held: Chart? = none

// Whatever is drawn with the playhead has to use this chart, which may be behind the game's.
pub live cycle = @held else game.cycle
pub live position: Size = @sounded % @cycle.beats.size

pub fn toggle() {
  if @is_playing { pause() } else { play() }
}

// This is why `play` has nothing to take back.
tested claim @is_playing or (@cues.is_empty() and @held is none)

fn play() {
  Speaker.wake()
  @is_playing = true
  @next_due = speaker.now()
}

fn pause() {
  take_back()
  @is_playing = false
}

pub fn rewind() {
  if @cues.first() is some(cue) and (cue.beat != 0 or not cue.is_current()) { take_back() }
  @held = none
  @sounded = 0
  @upcoming = 0
}

// This follows a change to a pot, so unlike `rewind`, it spares a beat that's too late to change.
pub fn play_from_top() {
  @upcoming = 0
  for edit cue in @cues { cue.next = 0 }
  update_cues()
  if @held is none { @sounded = 0 }
  if not @is_playing { play() }
}

// Sounds one beat at once. If the pots are playing, they go on from there.
pub fn go_to(picked: Size) {
  Speaker.wake()
  take_back()

  // It may have been picked from a held chart, with a longer cycle.
  beat = wrapped(picked)
  show(Cue(beat, Speaker.play(sounds_at(beat), :picked)))
}

// The next beat keeps its time. Those after it are withdrawn if they can be, and cued again.
pub fn set_tempo(beats_a_minute: Tempo) {
  @tempo = beats_a_minute
  while @cues.size > 1 and Speaker.withdraw(@cues[@cues.size - 1].due) { _ = @cues.pop() }
}

pub fn toggle_mute() {
  @is_muted = not @is_muted
  Speaker.wake()
  Speaker.set_muted(@is_muted)
}

// When the first beat that has no cue yet is due.
live uncued_due = if @cues.last() is some(last) { last.due + 1m / @tempo } else { @next_due }

// Cuing one beat starts this again for the next.
task cue_beats {
  run while @is_playing
  restart on @uncued_due

  while Speaker.lag() is none { await sleep(10ms) }
  await sleep(@uncued_due - (Speaker.lag() else 0s) - notice - speaker.now())

  // After a stall, the rhythm goes on from now, and doesn't rush to catch up.
  beat = wrapped(@cues.last()?.next else @upcoming)
  due = Speaker.play(sounds_at(beat), :cued(max(@uncued_due, speaker.now() + lead)))
  @cues.push(Cue(beat, due))
}

task show_beats {
  run while @cues.first()?.due is some(due)

  await sleep(due - speaker.now())
  show(@cues.remove(0))
}

task follow_pots {
  restart on game.pots, game.marks

  update_cues()
}

// Gives each cued beat the latest pots' sounds, unless it's too late. Either way it keeps its time.
fn update_cues() {
  var beat = wrapped(@upcoming)
  for order, cue in @cues {
    if Speaker.replace(cue.due, sounds_at(beat)) { @cues[order] = Cue(beat, cue.due) }
    beat = wrapped(@cues[order].next)
  }

  if @cues.first() is some(cue) { draw_chart_of(cue) } else { @held = none }
}

fn take_back() {
  for cue in @cues { Speaker.cancel(cue.due) }
  @cues.clear()
  @held = none
}

fn show(cue: Cue) {
  draw_chart_of(cue)
  @sounded = cue.beat
  @upcoming = cue.next
  @next_due = cue.due + 1m / @tempo
  @pulse += 1
  collection.hear(cue.chart.beats[cue.beat])
}

fn draw_chart_of(cue: Cue) {
  @held = if cue.chart.trio == game.pots { none } else { cue.chart }
}

fn wrapped(beat: Size) -> Size { beat % game.cycle.beats.size }

fn sounds_at(beat: Size) -> List<notes.Sound> { notes.sounds_at(game.cycle, game.marks, beat) }

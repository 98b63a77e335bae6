// Follows the output's lag, and times each beat by it.
//
// Sounds start by the audio clock, and are shown by the page's. The two are tied by their "origin",
// the time on the page's clock at which the audio clock's zero would have reached the ear.
import browser
import ./speaker { Wanted }

// If the output hasn't started by now, it may never, and the page carries on in silence.
pub const longest_start = 1s

// This long is allowed for starting or swapping all of a beat's sounds.
const margin = 20ms

// The audio clock ticks coarsely, so reports of the origin wander by up to this much.
const max_drift = 30ms

// Reports are taken at least this far apart, so at most five come within a misreport of 200 ms.
pub const report_gap = 50ms

// This many outvote those five, and take about half a second.
const quorum = 11

pub type AudioClock {
  context: AudioContext,
  woken_at: Duration,
  reports: Reports? = none,
  latest_beat: Slot? = none,
}

pub fn AudioClock.new(context: AudioContext) -> AudioClock {
  AudioClock { context, woken_at: speaker.now() }
}

pub fn AudioClock.note_waking(edit self) {
  // An output that has never started has had its wait already, so only one that stopped gets more.
  is_restarting = @context.state != :running and @context.current_time > 0.0
  if is_restarting { @woken_at = speaker.now() }
}

// What was known of the lag doesn't hold once the output has stopped.
pub fn AudioClock.forget_lag(edit self) {
  @reports = none
  @latest_beat = none
}

pub fn AudioClock.is_running(self) -> Bool {
  @context.state == :running and @context.current_time > 0.0
}

// The time on the audio clock.
pub fn AudioClock.rendered(self) -> Duration { duration_of(@context.current_time) }

// The audio thread renders `base_latency` seconds at a stroke, and may be about to.
pub fn AudioClock.soonest_sure_time(self) -> Duration {
  @rendered() + duration_of(@context.base_latency) + margin
}

// It's none while the output is starting up.
pub fn AudioClock.lag(edit self) -> Duration? {
  if @is_running() and @origin() is some(origin) {
    return @rendered() - @start_for(speaker.now(), origin)
  }

  if speaker.now() < @woken_at + longest_start { none } else { 0s }
}

// Times a new beat, given the last of those that the speaker has.
pub fn AudioClock.take_slot(edit self, wanted: Wanted, last: Slot?) -> Slot {
  origin = @origin() else @clocks_apart()
  slot = match wanted {
    :picked => {
      rendered = @rendered()
      is_waiting = last is some(before) and before.start > rendered
      slot_after(if is_waiting { last } else { none }, rendered, origin)
    }
    :cued(at) => slot_after(last, max(@start_for(at, origin), @soonest_sure_time()), origin)
  }

  @latest_beat = slot
  slot
}

// When to start a sound that's to be heard at a time. A beat is asked for by the time of the one
// before, so going by how that one was timed keeps the rhythm when the lag changes.
fn AudioClock.start_for(self, at: Duration, origin: Duration) -> Duration {
  at - @allowing_for_stalls(@latest_beat.map(beat => beat.due - beat.start) else origin)
}

// It's none until the output has started. The first report is trusted, so that Play needn't wait.
fn AudioClock.origin(edit self) -> Duration? {
  if @reports is none { @take_report() }
  @allowing_for_stalls(try @reports?.trusted)
}

// The audio clock can stand still with no warning, as while a laptop sleeps. That needs no report.
fn AudioClock.allowing_for_stalls(self, origin: Duration) -> Duration {
  max(origin, @clocks_apart() - max_drift)
}

// Nothing is heard before it's been rendered, so the origin is this plus the lag.
fn AudioClock.clocks_apart(self) -> Duration { speaker.now() - @rendered() }

// Asks the browser for the origin, which it can't give until the output has started.
pub fn AudioClock.take_report(edit self) {
  stamp = @context.get_output_timestamp()
  (some(heard), some(page_ms)) = (stamp.context_time, stamp.performance_time) else return

  // Until the first sound arrives, Chromium's stamp wanders within two buffers of zero.
  if heard <= 2.0 * @context.base_latency { return }

  // A suspended output's stamp goes stale.
  report = max(duration_of(page_ms / 1000.0 - heard), @clocks_apart())
  if edit @reports is some(reports) { reports.weigh(report) } else { @reports = Reports(report) }
}

fn duration_of(seconds: F64) -> Duration { Duration.from_float_seconds(seconds) else 0s }

// What the browser has said of the origin. `doubts` has the reports since the last one that agreed
// with `trusted`.
type Reports { trusted: Duration, doubts: List<Duration> = [] }

fn Reports.new(first: Duration) -> Reports { Reports { trusted: first } }

fn Reports.weigh(edit self, report: Duration) {
  if (report - @trusted).abs() <= max_drift { @doubts.clear() } else { @doubts.push(report) }
  if @doubts.size == quorum {
    @trusted = @doubts.sorted()[quorum / 2]
    @doubts.clear()
  }
}

// When a beat starts on the audio clock, and when it's shown on the page's.
pub data Slot { start: Duration, due: Duration }

// Half a beat at the fastest tempo. Two beats that were much closer would be heard as one.
const shortest_gap = 100ms

pub fn slot_after(last: Slot?, wanted: Duration, origin: Duration) -> Slot {
  // Whatever the origin, a beat is both heard and shown well after the one before it.
  claim if last is some(before) {
    result.start >= before.start + 100ms and result.due >= before.due + 50ms
  }

  // The origin never moves its sound. Only the beat before can, by being too close.
  claim result.start == wanted or (last is some(before) and wanted < before.start + 100ms)

  before = last else return Slot { start: wanted, due: wanted + origin }
  gap = max(wanted - before.start, shortest_gap)
  start = max(wanted, before.start + shortest_gap)

  // When the lag shrinks, the picture catches up at double speed, so that it skips no beat.
  Slot { start, due: max(start + origin, before.due + gap / 2) }
}

// The real speaker. In a browser that has no Web Audio, or while the browser has stopped the
// output, the page carries on in silence.
import browser
import ../trio { Seat }
import ./notes { Sound }
import ./speaker { Speaker, Wanted }
import ./synth
import ./timing { Origin, Slot }

// This long is allowed for starting or swapping all of a beat's sounds.
const margin = 20ms

// If the output hasn't started by now, it may never, and the page carries on in silence.
const longest_start = 1s

var mixer: Mixer? = none

pub data WebAudio {}

pub WebAudio is Speaker {
  fn wake(self) {
    if web_audio.mixer is none and window.supports("AudioContext") {
      web_audio.mixer = Mixer(AudioContext())
    }

    if edit web_audio.mixer is some(mixer) { mixer.wake() }
  }

  fn lag(self) -> Duration? {
    if edit web_audio.mixer is some(mixer) { mixer.lag() } else { 0s }
  }

  fn play(self, sounds: List<Sound>, wanted: Wanted) -> Duration {
    if wanted is :picked { play_once_started.stop() }
    if edit web_audio.mixer is some(mixer) and mixer.is_running() {
      return mixer.play(sounds, wanted)
    }

    match wanted {
      :cued(at) => at
      :picked => {
        play_once_started(sounds)
        speaker.now()
      }
    }
  }

  fn replace(self, due: Duration, sounds: List<Sound>) -> Bool {
    if edit web_audio.mixer is some(mixer) { mixer.replace(due, sounds) } else { true }
  }

  fn withdraw(self, due: Duration) -> Bool {
    if edit web_audio.mixer is some(mixer) { mixer.replace(due, []) } else { true }
  }

  fn cancel(self, due: Duration) {
    if edit web_audio.mixer is some(mixer) { mixer.cancel(due) }
  }

  fn set_muted(self, is_muted: Bool) {
    if web_audio.mixer is some(mixer) {
      mixer.set_volume(if is_muted { 0.0 } else { 1.0 })
    }
  }
}

action resume(context: AudioContext) {
  overlap if running

  // If the browser refuses, the next press tries again.
  await context.resume() catch _ {}
}

// A beat that's picked may be what wakes the output.
action play_once_started(sounds: List<Sound>) {
  restart if running

  deadline = speaker.now() + longest_start
  loop {
    await sleep(4ms)
    if speaker.now() > deadline { return }
    if edit @mixer is some(mixer) and mixer.is_running() {
      _ = mixer.play(sounds, :picked)
      return
    }
  }
}

// The audio clock stands still while the output is stopped or the page has been left. Any sounds
// that were waiting on it would come out afterward, long after their beats were shown.
task follow_output {
  run while @mixer?.context is some(context)

  context.on_statechange(_ => if context.state != :running { drop_waiting() })
  window.on_pagehide(_ => drop_waiting())
}

fn drop_waiting() {
  if edit @mixer is some(mixer) { mixer.drop_waiting() }
}

// Reports that were taken only at beats couldn't tell a lasting change from a misreport that keeps
// coming back. They're taken while paused too, so that Play starts in time.
task follow_lag {
  run while @mixer is not none

  loop {
    await sleep(timing.report_gap)
    if edit @mixer is some(mixer) and mixer.is_running() { mixer.take_report() }
  }
}

// One beat's sounds.
data Scheduled { sources: List<AudioBufferSourceNode>, slot: Slot }

type Mixer {
  context: AudioContext,
  // Each pot's place between the speakers.
  panners: List<StereoPannerNode>,
  master: GainNode,
  buffers: Map<Sound, AudioBuffer> = Map(),
  scheduled: Map<Duration, Scheduled> = Map(),
  woken_at: Duration,
  origin: Origin? = none,
  // The origin by which the latest beat is shown. The next is asked for by that beat's time, so
  // going by this keeps the rhythm when the lag changes.
  beats_origin: Duration? = none,
}

fn Mixer.new(context: AudioContext) -> Mixer {
  (input, master) = (GainNode(context), GainNode(context))
  limiter = DynamicsCompressorNode(context, threshold: -9, knee: 6, ratio: 12)
  basin = buffer_of([synth.reverberation(1), synth.reverberation(2)], context.sample_rate)
  input.connect(limiter)
  input
    .connect(ConvolverNode(context, buffer: basin))
    .connect(GainNode(context, gain: 0.3))
    .connect(limiter)
  limiter.connect(master).connect(context.destination)
  panners = trio.seats.map(seat => StereoPannerNode(context, pan: 0.6 * F64(seat - 1)))
  for panner in panners { panner.connect(input) }
  Mixer { context, panners, master, woken_at: speaker.now() }
}

fn Mixer.wake(edit self) {
  // An output that has never started has had its wait already, so only one that stopped gets more.
  is_restarting = @context.state != :running and @context.current_time > 0.0
  if is_restarting { @woken_at = speaker.now() }
  resume(@context)
}

fn Mixer.is_running(self) -> Bool { @context.state == :running and @context.current_time > 0.0 }

fn Mixer.lag(edit self) -> Duration? {
  if @is_running() and @trusted_origin() is some(trusted) {
    return @rendered() - @audio_time(speaker.now(), trusted)
  }

  if speaker.now() < @woken_at + longest_start { none } else { 0s }
}

fn Mixer.play(edit self, sounds: [Sound], wanted: Wanted) -> Duration {
  @prepare(sounds)
  origin = @trusted_origin() else @earliest_origin()
  (rendered, now) = (@rendered(), speaker.now())
  last = @scheduled.map((_, beat) => beat.slot).max_by(slot => slot.start)
  slot = match wanted {
    :picked => {
      is_waiting = last is some(before) and before.start > rendered
      timing.slot_after(if is_waiting { last } else { none }, rendered, origin)
    }
    :cued(at) => timing.slot_after(last, max(@audio_time(at, origin), @soonest_sure_time()), origin)
  }

  @beats_origin = slot.due - slot.start
  @scheduled.retain((due, beat) => due >= now or beat.slot.start >= rendered)
  @start(sounds, slot)
  slot.due
}

fn Mixer.replace(edit self, due: Duration, sounds: [Sound]) -> Bool {
  // A beat that's still to come and has no sounds stays silent, whatever is in the pots.
  slot = @scheduled.get(due)?.slot else return due > speaker.now()
  @prepare(sounds)
  if slot.start < @soonest_sure_time() { return false }
  @cancel(due)
  if not sounds.is_empty() { @start(sounds, slot) }
  true
}

fn Mixer.cancel(edit self, due: Duration) {
  beat = @scheduled.swap_remove(due) else return

  // Left connected, the castoffs of many quick changes would weigh on the audio thread.
  for source in beat.sources {
    source.stop()
    source.disconnect()
  }
}

fn Mixer.drop_waiting(edit self) {
  stopped_at = @rendered()
  for beat in @scheduled.values() {
    if beat.slot.start >= stopped_at { @cancel(beat.slot.due) }
  }

  @origin = none
  @beats_origin = none
}

// The time on the audio clock.
fn Mixer.rendered(self) -> Duration { duration_of(@context.current_time) }

// The audio thread renders `base_latency` seconds at a stroke, and may be about to.
fn Mixer.soonest_sure_time(self) -> Duration {
  @rendered() + duration_of(@context.base_latency) + margin
}

// Sounds that are new can take a tenth of a second to work out, so read the clock after this.
fn Mixer.prepare(edit self, sounds: [Sound]) {
  for sound in sounds {
    if not @buffers.has(sound) {
      @buffers[sound] = buffer_of([synth.render(sound)], F64(synth.sample_rate))
    }
  }
}

fn Mixer.start(edit self, sounds: [Sound], slot: Slot) {
  sources = sounds.map(sound => {
    source = AudioBufferSourceNode(@context, buffer: @buffers.get(sound))
    source.connect(@panners[seat_of(sound)])
    source.start(slot.start.float_seconds())
    source
  })

  @scheduled[slot.due] = Scheduled { sources, slot }
}

fn Mixer.set_volume(self, volume: F64) {
  @master.gain.set_target_at_time(volume, @context.current_time, 0.02)
}

fn Mixer.audio_time(self, at: Duration, trusted: Duration) -> Duration {
  at - @allowing_for_stalls(@beats_origin else trusted)
}

// Returns none until the output has started. The first report is trusted, so that Play needn't
// wait.
fn Mixer.trusted_origin(edit self) -> Duration? {
  if @origin is none { @take_report() }
  @allowing_for_stalls(try @origin?.trusted)
}

// The audio clock can stand still with no warning, as while a laptop sleeps. That needs no report.
fn Mixer.allowing_for_stalls(self, origin: Duration) -> Duration {
  max(origin, @earliest_origin() - timing.max_drift)
}

// Nothing is heard before it's been rendered.
fn Mixer.earliest_origin(self) -> Duration { speaker.now() - @rendered() }

fn Mixer.take_report(edit self) {
  report = @measure_origin() else return
  if edit @origin is some(origin) { origin.weigh(report) } else { @origin = Origin(report) }
}

// Returns none until the output has started.
fn Mixer.measure_origin(self) -> Duration? {
  stamp = @context.get_output_timestamp()
  (heard, page_ms) = (try stamp.context_time, try stamp.performance_time)

  // Until the first sound arrives, Chromium's stamp wanders within two buffers of zero.
  if heard <= 2.0 * @context.base_latency { return none }

  // A suspended output's stamp goes stale.
  max(duration_of(page_ms / 1000.0 - heard), @earliest_origin())
}

fn duration_of(seconds: F64) -> Duration { Duration.from_float_seconds(seconds) else 0s }

fn seat_of(sound: Sound) -> Seat {
  if sound is :plop(seat, _, _) { seat } else { 1 }
}

fn buffer_of(channels: [List<F64>], sample_rate: F64) -> AudioBuffer {
  buffer = AudioBuffer(
    length: channels[0].size,
    number_of_channels: channels.size,
    sample_rate: sample_rate,
  )
  for channel, samples in channels {
    buffer.copy_to_channel(samples.map(sample => F32(sample)), channel)
  }

  buffer
}

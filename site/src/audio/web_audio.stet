// The real speaker. In a browser that has no Web Audio, or while the browser has stopped the
// output, the page carries on in silence.
import browser
import ../trio { Seat }
import ./notes { Sound }
import ./speaker { Speaker }
import ./synth

// The audio clock ticks coarsely, so following it at every beat would make the rhythm limp. It's
// only followed once it's this many seconds away from the page's clock.
const max_drift = 0.03

// This many seconds are allowed for starting or swapping all of a beat's sounds.
const margin = 0.02

// If the output hasn't started by now, it may never, and the page carries on in silence.
const longest_start = 1s

var mixer: Mixer? = none

pub data WebAudio {}

pub WebAudio is Speaker {
  fn wake(self) {
    if web_audio.mixer is none and window.supports("AudioContext") {
      web_audio.mixer = Mixer(AudioContext())
    }

    if edit web_audio.mixer is some(mixer) { mixer.wake() }
  }

  fn lag(self) -> Duration? {
    if web_audio.mixer is some(mixer) { mixer.lag() } else { 0s }
  }

  fn play(self, sounds: List<Sound>, at: Duration) -> Duration {
    is_picked = at <= speaker.now()
    if is_picked { play_once_started.stop() }
    if edit web_audio.mixer is some(mixer) and mixer.is_running() { return mixer.play(sounds, at) }
    if is_picked { play_once_started(sounds) }
    at
  }

  fn replace(self, due: Duration, sounds: List<Sound>) -> Bool {
    if edit web_audio.mixer is some(mixer) { mixer.replace(due, sounds) } else { true }
  }

  fn withdraw(self, due: Duration) -> Bool {
    if edit web_audio.mixer is some(mixer) { mixer.replace(due, []) } else { true }
  }

  fn cancel(self, due: Duration) {
    if web_audio.mixer is some(mixer) { mixer.cancel(due) }
  }

  fn set_muted(self, is_muted: Bool) {
    if web_audio.mixer is some(mixer) {
      mixer.set_volume(if is_muted { 0.0 } else { 1.0 })
    }
  }
}

action resume(context: AudioContext) {
  overlap if running

  // If the browser refuses, the next press tries again.
  await context.resume() catch _ {}
}

// A beat that's picked may be what wakes the output.
action play_once_started(sounds: List<Sound>) {
  restart if running

  deadline = speaker.now() + longest_start
  loop {
    await sleep(4ms)
    if speaker.now() > deadline { return }
    if edit @mixer is some(mixer) and mixer.is_running() {
      _ = mixer.play(sounds, speaker.now())
      return
    }
  }
}

// The audio clock stands still while the output is stopped or the page has been left. Any sounds
// that were waiting on it would come out afterward, long after their beats were shown.
task follow_output {
  run while @mixer?.context is some(context)

  context.on_statechange(_ => if context.state != :running { drop_waiting() })
  window.on_pagehide(_ => drop_waiting())
}

fn drop_waiting() {
  if edit @mixer is some(mixer) { mixer.drop_waiting() }
}

// One beat's sounds, and when they start on the audio clock.
data Scheduled { sources: List<AudioBufferSourceNode>, when: F64 }

type Mixer {
  context: AudioContext,
  // Each pot's place between the speakers.
  panners: List<StereoPannerNode>,
  master: GainNode,
  buffers: Map<Sound, AudioBuffer> = Map(),
  scheduled: Map<Duration, Scheduled> = Map(),
  woken_at: Duration,
  // The time on the page's clock at which the audio clock's zero would have reached the ear.
  origin: Duration? = none,
}

fn Mixer.new(context: AudioContext) -> Mixer {
  (input, master) = (GainNode(context), GainNode(context))
  limiter = DynamicsCompressorNode(context, threshold: -9, knee: 6, ratio: 12)
  basin = buffer_of([synth.reverberation(1), synth.reverberation(2)], context.sample_rate)
  input.connect(limiter)
  input
    .connect(ConvolverNode(context, buffer: basin))
    .connect(GainNode(context, gain: 0.3))
    .connect(limiter)
  limiter.connect(master).connect(context.destination)
  panners = trio.seats.map(seat => StereoPannerNode(context, pan: 0.6 * F64(seat - 1)))
  for panner in panners { panner.connect(input) }
  Mixer { context, panners, master, woken_at: speaker.now() }
}

fn Mixer.wake(edit self) {
  // An output that has never started has had its wait already, so only one that stopped gets more.
  is_restarting = @context.state != :running and @context.current_time > 0.0
  if is_restarting { @woken_at = speaker.now() }
  resume(@context)
}

fn Mixer.is_running(self) -> Bool { @context.state == :running and @context.current_time > 0.0 }

fn Mixer.lag(self) -> Duration? {
  if @is_running() and @measure_origin() is some(origin) {
    return origin + duration_of(@context.current_time) - speaker.now()
  }

  if speaker.now() < @woken_at + longest_start { none } else { 0s }
}

fn Mixer.play(edit self, sounds: [Sound], at: Duration) -> Duration {
  is_wanted_now = at <= speaker.now()
  @prepare(sounds)
  wanted = @audio_time(at)
  when = if is_wanted_now { @context.current_time } else { max(wanted, @soonest_sure_time()) }
  beat = @start(sounds, when)

  (due, now) = (at + duration_of(when - wanted), speaker.now())
  @scheduled.retain((other, _) => other >= now)
  @scheduled[due] = beat
  due
}

fn Mixer.replace(edit self, due: Duration, sounds: [Sound]) -> Bool {
  // A beat that's still to come and has no sounds stays silent, whatever is in the pots.
  when = @scheduled.get(due)?.when else return due > speaker.now()
  @prepare(sounds)
  if when < @soonest_sure_time() { return false }
  @cancel(due)
  @scheduled[due] = @start(sounds, when)
  true
}

fn Mixer.cancel(self, due: Duration) {
  beat = @scheduled.get(due) else return

  // Left connected, the castoffs of many quick changes would weigh on the audio thread.
  for source in beat.sources {
    source.stop()
    source.disconnect()
  }
}

fn Mixer.drop_waiting(edit self) {
  stopped_at = @context.current_time
  for due, beat in @scheduled {
    if beat.when >= stopped_at { @cancel(due) }
  }

  @scheduled.retain((_, beat) => beat.when < stopped_at)
  @origin = none
}

// The audio thread renders `base_latency` seconds at a stroke, and may be about to.
fn Mixer.soonest_sure_time(self) -> F64 { @context.current_time + @context.base_latency + margin }

// Sounds that are new can take a tenth of a second to work out, so read the clock after this.
fn Mixer.prepare(edit self, sounds: [Sound]) {
  for sound in sounds {
    if not @buffers.has(sound) {
      @buffers[sound] = buffer_of([synth.render(sound)], F64(synth.sample_rate))
    }
  }
}

fn Mixer.start(self, sounds: [Sound], when: F64) -> Scheduled {
  sources = sounds.map(sound => {
    source = AudioBufferSourceNode(@context, buffer: @buffers.get(sound))
    source.connect(@panners[seat_of(sound)])
    source.start(when)
    source
  })

  Scheduled { sources, when }
}

fn Mixer.set_volume(self, volume: F64) {
  @master.gain.set_target_at_time(volume, @context.current_time, 0.02)
}

fn Mixer.audio_time(edit self, at: Duration) -> F64 {
  measured =
    @measure_origin() else return @context.current_time + (at - speaker.now()).float_seconds()
  var origin = @origin else measured
  if (measured - origin).abs().float_seconds() > max_drift { origin = measured }
  @origin = origin
  (at - origin).float_seconds()
}

// Returns none until the output has started.
fn Mixer.measure_origin(self) -> Duration? {
  stamp = @context.get_output_timestamp()
  (heard, page_ms) = (try stamp.context_time, try stamp.performance_time)

  // Until the first sound arrives, Chromium's stamp wanders within two buffers of zero.
  if heard <= 2.0 * @context.base_latency { return none }

  // A suspended output's stamp goes stale, but nothing is heard before it's been rendered.
  earliest = speaker.now() - duration_of(@context.current_time)
  max(duration_of(page_ms / 1000.0 - heard), earliest)
}

fn duration_of(seconds: F64) -> Duration { Duration.from_float_seconds(seconds) else 0s }

fn seat_of(sound: Sound) -> Seat {
  if sound is :plop(seat, _, _) { seat } else { 1 }
}

fn buffer_of(channels: [List<F64>], sample_rate: F64) -> AudioBuffer {
  buffer = AudioBuffer(
    length: channels[0].size,
    number_of_channels: channels.size,
    sample_rate: sample_rate,
  )
  for channel, samples in channels {
    buffer.copy_to_channel(samples.map(sample => F32(sample)), channel)
  }

  buffer
}

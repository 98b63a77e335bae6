// The real speaker. In a browser that has no Web Audio, the page carries on in silence.
import browser
import ./notes { Sound }
import ./speaker { Speaker }
import ./synth

// The audio clock ticks coarsely, so following it at every beat would make the rhythm limp. It's
// only followed once it's this many seconds away from the page's clock.
const max_drift = 0.03

var mixer: Mixer? = none

pub data WebAudio {}

pub WebAudio is Speaker {
  fn wake(self) {
    if web_audio.mixer is none and window.supports("AudioContext") {
      web_audio.mixer = Mixer(AudioContext())
    }

    if web_audio.mixer is some(mixer) { resume(mixer.context) }
  }

  fn play(self, sounds: List<Sound>, at: Duration) {
    if edit web_audio.mixer is some(mixer) { mixer.play(sounds, at) }
  }

  fn cancel(self) {
    if web_audio.mixer is some(mixer) { mixer.cancel() }
  }

  fn set_muted(self, is_muted: Bool) {
    if web_audio.mixer is some(mixer) {
      mixer.set_volume(if is_muted { 0.0 } else { 1.0 })
    }
  }
}

action resume(context: AudioContext) {
  overlap if running

  // If the browser refuses, the next press tries again.
  await context.resume() catch _ {}
}

type Mixer {
  context: AudioContext,
  input: GainNode,
  master: GainNode,
  buffers: Map<Sound, AudioBuffer> = Map(),
  latest: List<AudioBufferSourceNode> = [],
  // The time on the page's clock at which the audio clock's zero would have reached the ear.
  origin: Duration,
}

fn Mixer.new(context: AudioContext) -> Mixer {
  (input, master) = (GainNode(context), GainNode(context))
  limiter = DynamicsCompressorNode(context, threshold: -9, knee: 6, ratio: 12)
  basin = buffer_of([synth.reverberation(1), synth.reverberation(2)], context.sample_rate)
  input.connect(limiter)
  input
    .connect(ConvolverNode(context, buffer: basin))
    .connect(GainNode(context, gain: 0.3))
    .connect(limiter)
  limiter.connect(master).connect(context.destination)
  Mixer { context, input, master, origin: speaker.now() }
}

fn Mixer.play(edit self, sounds: [Sound], at: Duration) {
  for sound in sounds {
    if not @buffers.has(sound) {
      @buffers[sound] = buffer_of([synth.render(sound)], F64(synth.sample_rate))
    }
  }

  when = @audio_time(at)
  @latest = sounds.map(sound => {
    source = AudioBufferSourceNode(@context, buffer: @buffers.get(sound))
    source.connect(StereoPannerNode(@context, pan: pan_of(sound))).connect(@input)
    source.start(when)
    source
  })
}

fn Mixer.cancel(self) {
  for source in @latest { source.stop() }
}

fn Mixer.set_volume(self, volume: F64) {
  @master.gain.set_target_at_time(volume, @context.current_time, 0.02)
}

fn Mixer.audio_time(edit self, at: Duration) -> F64 {
  now = @context.current_time
  at_the_ear = @context.get_output_timestamp().context_time else now
  origin = speaker.now() - (Duration.from_float_seconds(at_the_ear) else 0s)
  if (origin - @origin).abs().float_seconds() > max_drift { @origin = origin }
  max((at - @origin).float_seconds(), now)
}

fn pan_of(sound: Sound) -> F64 {
  if sound is :plop(seat, _, _) { 0.6 * F64(seat - 1) } else { 0.0 }
}

fn buffer_of(channels: [List<F64>], sample_rate: F64) -> AudioBuffer {
  buffer = AudioBuffer(
    length: channels[0].size,
    number_of_channels: channels.size,
    sample_rate: sample_rate,
  )
  for channel, samples in channels {
    buffer.copy_to_channel(samples.map(sample => F32(sample)), channel)
  }

  buffer
}

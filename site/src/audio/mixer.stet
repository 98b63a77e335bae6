// The way from each sound to the speakers: its place between them, the echo, the limiter and Mute.
import browser
import ../trio { Seat }
import ./buffers
import ./notes { Sound }
import ./synth

pub type Mixer {
  context: AudioContext,
  // Each pot's place between the speakers.
  panners: List<StereoPannerNode>,
  master: GainNode,
}

pub fn Mixer.new(context: AudioContext) -> Mixer {
  (input, master) = (GainNode(context), GainNode(context))
  limiter = DynamicsCompressorNode(context, threshold: -9, knee: 6, ratio: 12)
  basin = buffers.buffer_of([synth.reverberation(1), synth.reverberation(2)], context.sample_rate)
  input.connect(limiter)
  input
    .connect(ConvolverNode(context, buffer: basin))
    .connect(GainNode(context, gain: 0.3))
    .connect(limiter)
  limiter.connect(master).connect(context.destination)
  panners = trio.seats.map(seat => StereoPannerNode(context, pan: 0.6 * F64(seat - 1)))
  for panner in panners { panner.connect(input) }
  Mixer { context, panners, master }
}

// Returns a source for the sound's samples, which is connected and yet to be started.
pub fn Mixer.source_for(self, sound: Sound, buffer: AudioBuffer?) -> AudioBufferSourceNode {
  source = AudioBufferSourceNode(@context, buffer: buffer)
  source.connect(@panners[seat_of(sound)])
  source
}

pub fn Mixer.set_volume(self, volume: F64) {
  @master.gain.set_target_at_time(volume, @context.current_time, 0.02)
}

fn seat_of(sound: Sound) -> Seat {
  if sound is :plop(seat, _, _) { seat } else { 1 }
}

// Each sound's samples, which are worked out once, when it's first needed.
import browser
import ./notes { Sound }
import ./synth

pub type Buffers { prepared: Map<Sound, AudioBuffer> = Map() }

pub fn Buffers.new() -> Buffers { Buffers {} }

// Sounds that are new can take a tenth of a second to work out, so read the clock after this.
pub fn Buffers.prepare(edit self, sounds: [Sound]) {
  for sound in sounds {
    if not @prepared.has(sound) {
      @prepared[sound] = buffer_of([synth.render(sound)], F64(synth.sample_rate))
    }
  }
}

pub fn Buffers.get(self, sound: Sound) -> AudioBuffer? { @prepared.get(sound) }

pub fn buffer_of(channels: [List<F64>], sample_rate: F64) -> AudioBuffer {
  buffer = AudioBuffer(
    length: channels[0].size,
    number_of_channels: channels.size,
    sample_rate: sample_rate,
  )
  for channel, samples in channels {
    buffer.copy_to_channel(samples.map(sample => F32(sample)), channel)
  }

  buffer
}

// The beats that Web Audio has been given, which can be swapped or taken back until they begin.
import browser
import ./buffers { Buffers }
import ./mixer { Mixer }
import ./notes { Sound }
import ./speaker { Wanted }
import ./timing { AudioClock, Slot }

// One beat's sounds.
data Scheduled { sources: List<AudioBufferSourceNode>, slot: Slot }

pub type Schedule {
  pub readonly context: AudioContext,
  pub readonly mixer: Mixer,
  pub clock: AudioClock,
  buffers: Buffers = Buffers(),
  // They're known by when they're due.
  beats: Map<Duration, Scheduled> = Map(),
}

pub fn Schedule.new(context: AudioContext) -> Schedule {
  Schedule { context, mixer: Mixer(context), clock: AudioClock(context) }
}

pub fn Schedule.play(edit self, sounds: [Sound], wanted: Wanted) -> Duration {
  @buffers.prepare(sounds)
  (rendered, now) = (@clock.rendered(), speaker.now())
  slot = @clock.take_slot(wanted, @beats.map((_, beat) => beat.slot).max_by(it => it.start))
  @beats.retain((due, beat) => due >= now or beat.slot.start >= rendered)
  @start(sounds, slot)
  slot.due
}

pub fn Schedule.replace(edit self, due: Duration, sounds: [Sound]) -> Bool {
  // A beat that's still to come and has no sounds stays silent, whatever is in the pots.
  slot = @beats.get(due)?.slot else return due > speaker.now()
  @buffers.prepare(sounds)
  if slot.start < @clock.soonest_sure_time() { return false }
  @cancel(due)
  if not sounds.is_empty() { @start(sounds, slot) }
  true
}

pub fn Schedule.cancel(edit self, due: Duration) {
  beat = @beats.swap_remove(due) else return

  // Left connected, the castoffs of many quick changes would weigh on the audio thread.
  for source in beat.sources {
    source.stop()
    source.disconnect()
  }
}

pub fn Schedule.drop_waiting(edit self) {
  stopped_at = @clock.rendered()
  for beat in @beats.values() {
    if beat.slot.start >= stopped_at { @cancel(beat.slot.due) }
  }

  @clock.forget_lag()
}

fn Schedule.start(edit self, sounds: [Sound], slot: Slot) {
  sources = sounds.map(sound => {
    source = @mixer.source_for(sound, @buffers.get(sound))
    source.start(slot.start.float_seconds())
    source
  })

  @beats[slot.due] = Scheduled { sources, slot }
}

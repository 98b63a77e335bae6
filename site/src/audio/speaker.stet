// All that the page plays goes through this port, so that a test can listen.
import ./notes { Sound }

pub port Speaker {
  // A browser allows sound only after a click or a key press, so call this while handling one.
  wake()

  // Plays some sounds together, at a time that may be now or later.
  play(sounds: List<Sound>, at: Duration)

  // Silences the sounds from the latest call of `play`.
  cancel()

  set_muted(is_muted: Bool)
}

// The clock that `play` goes by. A MonotonicTime would suit, but can't be passed to a test's fake.
pub fn now() -> Duration { Clock.monotonic_micros() * 1us }

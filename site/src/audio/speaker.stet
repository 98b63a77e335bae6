// All that the page plays goes through this port, so that a test can listen.
import ./notes { Sound }

// A beat that the player has `picked` sets out at once. One that's `cued` is to be heard at a time,
// or as soon after it as it can be.
pub type Wanted = picked | cued(at: Duration)

pub port Speaker {
  // A browser allows sound only after a click or a key press, so call this while handling one.
  wake()

  // How long a sound takes to reach the ear, or none while the output is starting up.
  lag() -> Duration?

  // Plays a beat's sounds together. Returns when they're due, by which the next three operations
  // know them. If the lag has just changed, that may be earlier or later than was asked. If the
  // output isn't running, the latest picked beat waits a moment for it, and a cued one is silent.
  play(sounds: List<Sound>, wanted: Wanted) -> Duration

  // Swaps the sounds that are due at a time for others. If it's too late for that, it leaves them
  // whole and returns false.
  replace(due: Duration, sounds: List<Sound>) -> Bool

  // Takes back the sounds that are due at a time. It too leaves them whole and returns false if
  // it's too late.
  withdraw(due: Duration) -> Bool

  // Silences the sounds that are due at a time, even if they've begun.
  cancel(due: Duration)

  set_muted(is_muted: Bool)
}

// The clock that `play` goes by. A MonotonicTime would suit, but can't be passed to a test's fake.
pub fn now() -> Duration { Clock.monotonic_micros() * 1us }

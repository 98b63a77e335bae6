// The real speaker. In a browser that has no Web Audio, or while the browser has stopped the
// output, the page carries on in silence.
import browser
import ./notes { Sound }
import ./schedule { Schedule }
import ./speaker { Speaker, Wanted }
import ./timing

var schedule: Schedule? = none

pub data WebAudio {}

pub WebAudio is Speaker {
  fn wake(self) {
    if web_audio.schedule is none and window.supports("AudioContext") {
      web_audio.schedule = Schedule(AudioContext())
    }

    if edit web_audio.schedule is some(schedule) {
      schedule.clock.note_waking()
      resume(schedule.context)
    }
  }

  fn lag(self) -> Duration? {
    if edit web_audio.schedule is some(schedule) { schedule.clock.lag() } else { 0s }
  }

  fn play(self, sounds: List<Sound>, wanted: Wanted) -> Duration {
    if wanted is :picked { play_once_started.stop() }
    if edit web_audio.schedule is some(schedule) and schedule.clock.is_running() {
      return schedule.play(sounds, wanted)
    }

    match wanted {
      :cued(at) => at
      :picked => {
        play_once_started(sounds)
        speaker.now()
      }
    }
  }

  fn replace(self, due: Duration, sounds: List<Sound>) -> Bool {
    if edit web_audio.schedule is some(schedule) { schedule.replace(due, sounds) } else { true }
  }

  fn withdraw(self, due: Duration) -> Bool {
    if edit web_audio.schedule is some(schedule) { schedule.replace(due, []) } else { true }
  }

  fn cancel(self, due: Duration) {
    if edit web_audio.schedule is some(schedule) { schedule.cancel(due) }
  }

  fn set_muted(self, is_muted: Bool) {
    if web_audio.schedule is some(schedule) {
      schedule.mixer.set_volume(if is_muted { 0.0 } else { 1.0 })
    }
  }
}

action resume(context: AudioContext) {
  overlap if running

  // If the browser refuses, the next press tries again.
  await context.resume() catch _ {}
}

// A beat that's picked may be what wakes the output.
action play_once_started(sounds: List<Sound>) {
  restart if running

  deadline = speaker.now() + timing.longest_start
  loop {
    await sleep(4ms)
    if speaker.now() > deadline { return }
    if edit @schedule is some(schedule) and schedule.clock.is_running() {
      _ = schedule.play(sounds, :picked)
      return
    }
  }
}

// The audio clock stands still while the output is stopped or the page has been left. Any sounds
// that were waiting on it would come out afterward, long after their beats were shown.
task follow_output {
  run while @schedule?.context is some(context)

  context.on_statechange(_ => if context.state != :running { drop_waiting() })
  window.on_pagehide(_ => drop_waiting())
}

fn drop_waiting() {
  if edit @schedule is some(schedule) { schedule.drop_waiting() }
}

// Reports that were taken only at beats couldn't tell a lasting change from a misreport that keeps
// coming back. They're taken while paused too, so that Play starts in time.
task follow_lag {
  run while @schedule is not none

  loop {
    await sleep(timing.report_gap)
    if edit @schedule is some(schedule) and schedule.clock.is_running() {
      schedule.clock.take_report()
    }
  }
}

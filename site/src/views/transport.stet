// The bar that starts, stops and paces the pots.
import icons { Icon }
import ../player
import ./timeline { Timeline }

pub view Transport() {
  <div class="transport">
    <button class="primary play" on.click={player.toggle()}>
      if player.is_playing {
        <Icon name={icons.pause}/>"Pause"
      } else {
        <Icon name={icons.play}/>"Play"
      }
    </button>
    <button
      class="ghost icon"
      aria-label="Back to beat 1"
      data-tip="Back to beat 1"
      on.click={player.rewind()}
    >
      <Icon name={icons.skip_back}/>
    </button>
    <p class="counter">"Beat {player.position + 1} of {player.cycle.beats.size}"</p>
    <div class="overview">
      <Timeline
        cycle={player.cycle.beats.size}
        ticks={player.cycle.beats_where(beat => beat.is_word())}
        at={player.position}
      />
    </div>
    <label>
      <span>"{player.tempo} a minute"</span>
      <input
        type="range"
        aria-label="Tempo"
        min={player.slowest}
        max={player.fastest}
        step="10"
        value={player.tempo}
        on.input={player.set_tempo(value)}
      />
    </label>
    <button
      class="ghost icon"
      aria-label="Mute"
      data-tip="Mute"
      aria-pressed={player.is_muted}
      on.click={player.toggle_mute()}
    >
      <Icon name={if player.is_muted { icons.volume_x } else { icons.volume_2 }}/>
    </button>
  </div>
}

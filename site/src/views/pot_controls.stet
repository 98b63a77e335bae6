// Under each pot are its word and its starting beat.
import icons { Icon }
import ../game
import ../trio { Seat }
import ./chooser { Chooser }
import ./word_field { WordField }

pub const names: List<Text> = ["Left pot", "Middle pot", "Right pot"]

pub view PotControls(on.shortcut_key: KeyEvent) {
  <div class="controls">
    for seat in trio.seats {
      <div class="control seat-{seat}">
        if game.mode != :free {
          <Chooser seat={seat} label={names[seat]} on.shortcut_key={on.shortcut_key(value)}/>
        } else {
          <WordField
            pots={game.pots}
            seat={seat}
            label={names[seat]}
            on.enter={game.enter_word(seat, value)}
          />
        }
        <StartStepper seat={seat}/>
      </div>
    }
  </div>
}

view StartStepper(seat: Seat) {
  <div class="stepper">
    <button
      class="ghost icon small"
      aria-label="{names[seat]} earlier"
      on.click={game.shift(seat, -1)}
    >
      <Icon name={icons.chevron_left}/>
    </button>
    <span class="start">
      <span class="wide-only">"starts on "</span>"beat {game.pots.pots[seat].start + 1}"
    </span>
    <button
      class="ghost icon small"
      aria-label="{names[seat]} later"
      on.click={game.shift(seat, 1)}
    >
      <Icon name={icons.chevron_right}/>
    </button>
  </div>
}

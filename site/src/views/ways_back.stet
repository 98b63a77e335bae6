// The two buttons that go back to earlier pots, in a puzzle or a challenge.
import icons { Icon }
import ../game
import ../tray_play { TrayGame }
import ../trio { Trio }

pub view UndoButton(within: TrayGame) {
  <button
    class="small undo"
    disabled={not tray_play.can_undo(within)}
    on.click={game.step_back(within)}
  >
    <Icon name={icons.undo_2}/>"Undo"
  </button>
}

pub view StartOverButton(opening: Trio) {
  <button class="small start-over" on.click={game.arrange(opening)}>
    <Icon name={icons.rotate_ccw}/>"Start over"
  </button>
}

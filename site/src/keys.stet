// The keyboard shortcuts that work anywhere on the page.
import widgets/shortcuts { Command }
import ./player

pub type Shortcut = play | rewind | mute

pub const commands: List<Command<Shortcut>> = [
  Command { id: :play, label: "Play or pause", keys: "p" },
  Command { id: :rewind, label: "Back to beat 1", keys: "r" },
  Command { id: :mute, label: "Mute", keys: "m" },
]

// Runs the key's shortcut, if it has one. Don't pass a key that's being typed in a field.
pub fn press(event: KeyEvent) {
  pressed = shortcuts.keys_of(event) else return
  command = commands.first_where(it => it.keys == pressed) else return
  event.prevent_default()
  if event.repeat { return }
  match command.id {
    :play => player.toggle()
    :rewind => player.rewind()
    :mute => player.toggle_mute()
  }
}

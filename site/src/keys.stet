// The keyboard shortcuts that work anywhere on the page.
import widgets/shortcuts { Command }
import ./player

pub type Shortcut = play | rewind | mute

pub const commands: List<Command<Shortcut>> = [
  Command { id: :play, label: "Play or pause", keys: "p" },
  Command { id: :rewind, label: "Back to beat 1", keys: "r" },
  Command { id: :mute, label: "Mute", keys: "m" },
]

var listener = shortcuts.Listener()

pub fn press(event: KeyEvent) {
  // A chooser keeps the focus after a pick with the mouse or a finger, but isn't being typed in.
  is_pointed = Window.find("select.pointed", "").any(((_, has_focus)) => has_focus)
  key = KeyEvent { ..event, in_text_field: event.in_text_field and not is_pointed }
  shortcut = @listener.press(key, commands) else return
  if event.repeat { return }
  match shortcut {
    :play => player.toggle()
    :rewind => player.rewind()
    :mute => player.toggle_mute()
  }
}

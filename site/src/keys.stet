// The keyboard's shortcuts.
import widgets/shortcuts { Command }
import ./curator
import ./hand

pub type Action = put_down | undo | hint

pub const commands: List<Command<Action>> = [
  Command { id: :put_down, label: "Put the bone down", keys: "escape" },
  Command { id: :undo, label: "Undo", keys: "mod+z" },
  Command { id: :hint, label: "Ask for a hint", keys: "h" },
]

var listener = shortcuts.Listener()

pub fn press(event: KeyEvent) {
  pressed = @listener.press(event, commands) else return
  match pressed {
    :put_down => hand.put_down()
    :undo => curator.undo()
    :hint => if not event.repeat { curator.ask_for_hint() }
  }
}

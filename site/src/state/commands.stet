// The keyboard's shortcuts.
import widgets/shortcuts { Command, Listener }
import ./editing
import ./panels
import ./plan
import ./viewing

pub type Shortcut = earlier | later | play | remove | escape | undo | redo

pub const all: List<Command<Shortcut>> = [
  Command { id: :earlier, label: "Previous month", keys: "[" },
  Command { id: :later, label: "Next month", keys: "]" },
  Command { id: :play, label: "Play or pause", keys: "p" },
  Command { id: :remove, label: "Remove the selected group", keys: "delete" },
  Command { id: :escape, label: "Cancel a drag, or deselect", keys: "escape" },
  Command { id: :undo, label: "Undo", keys: "mod+z" },
  Command { id: :redo, label: "Redo", keys: "mod+shift+z" },
]

var listener = Listener()

pub fn press(event: KeyEvent) {
  // A Mac's delete key is Backspace.
  is_backspace = event.key == "Backspace" and not event.in_text_field
  shortcut =
    (if is_backspace { some(Shortcut.remove) } else { @listener.press(event, all) }) else return

  if panels.screen != :design and shortcut is not (:undo | :redo) { return }

  // No shortcut acts on half of a drag.
  was_dragging = editing.is_dragging
  editing.cancel_drag()
  match shortcut {
    :earlier => viewing.show_month(viewing.month.plus(-1))
    :later => viewing.show_month(viewing.month.plus(1))
    :play => viewing.play_or_pause()
    :remove => editing.remove_selected()
    :escape => if not was_dragging { editing.select(none) }
    :undo => if not was_dragging { plan.step_back() }
    :redo => plan.step_forward()
  }
}

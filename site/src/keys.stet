// The keyboard's shortcuts.
import widgets/shortcuts { Command }
import ./session

pub type Shortcut = next_crab | split | end_turn | undo | hint

pub const commands: List<Command<Shortcut>> = [
  Command { id: :next_crab, label: "Next crab", keys: "c" },
  Command { id: :split, label: "Split", keys: "s" },
  Command { id: :end_turn, label: "End turn", keys: "e" },
  Command { id: :undo, label: "Undo", keys: "u" },
  Command { id: :hint, label: "Hint", keys: "h" },
]

var listener = shortcuts.Listener()

pub fn press(key: KeyEvent) {
  // A key that's held down would otherwise play turn after turn.
  if key.repeat { return }

  shortcut = @listener.press(key, commands) else return
  match shortcut {
    :next_crab => session.select_next()
    :split => session.take_step(:split)
    :end_turn => session.end_turn()
    :undo => session.undo()
    :hint => session.ask_for_hint()
  }
}

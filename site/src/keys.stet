// The keyboard's shortcuts. Each is listed only while it can be used.
import widgets/shortcuts { Command }
import ./workshop

pub type Key = nudge(distance: Int, is_shifted: Bool) | let_go | undo | redo

const for_a_letter: List<Command<Key>> = [
  Command { id: Key.nudge(-1, false), label: "Nudge left", keys: "left" },
  Command { id: Key.nudge(1, false), label: "Nudge right", keys: "right" },
  Command { id: Key.nudge(-1, true), label: "Nudge left, with the rest", keys: "shift+left" },
  Command { id: Key.nudge(1, true), label: "Nudge right, with the rest", keys: "shift+right" },
  Command { id: Key.let_go, label: "Give up a drag", keys: "escape" },
]

const for_the_line: List<Command<Key>> = [
  Command { id: Key.undo, label: "Undo", keys: "mod+z" },
  Command { id: Key.redo, label: "Redo", keys: "mod+shift+z" },
]

pub live commands = if workshop.selected is none {
  for_the_line
} else {
  for_a_letter + for_the_line
}

pub fn run(key: Key) {
  match key {
    :nudge(distance, is_shifted) => workshop.nudge(distance, is_shifted)
    :let_go => workshop.cancel_drag()
    :undo => workshop.step_back()
    :redo => workshop.step_forward()
  }
}

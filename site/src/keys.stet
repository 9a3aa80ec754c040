// The keyboard's shortcuts. Each is listed only while it can be used.
import widgets/shortcuts { Command }
import ./hand
import ./workshop

pub type Key =
  | nudge(distance: Int, is_shifted: Bool)
  | toggle_size
  | lower(steps: Int)
  | toggle_join
  | let_go
  | center
  | undo
  | redo

const for_a_letter: List<Command<Key>> = [
  Command { id: Key.nudge(-1, false), label: "Nudge left", keys: "left" },
  Command { id: Key.nudge(1, false), label: "Nudge right", keys: "right" },
  Command { id: Key.nudge(-1, true), label: "Nudge left, with the rest", keys: "shift+left" },
  Command { id: Key.nudge(1, true), label: "Nudge right, with the rest", keys: "shift+right" },
  Command { id: Key.toggle_size, label: "Make small, or restore", keys: "s" },
  Command { id: Key.lower(-1), label: "Raise a small letter", keys: "up" },
  Command { id: Key.lower(1), label: "Lower a small letter", keys: "down" },
  Command { id: Key.toggle_join, label: "Join to the next, or part", keys: "j" },
  Command { id: Key.let_go, label: "Give up a drag", keys: "escape" },
]

const for_the_stone: List<Command<Key>> = [
  Command { id: Key.center, label: "Center every line", keys: "c" },
  Command { id: Key.undo, label: "Undo", keys: "mod+z" },
  Command { id: Key.redo, label: "Redo", keys: "mod+shift+z" },
]

pub const all: List<Command<Key>> = for_a_letter + for_the_stone

pub live commands: List<Command<Key>> = if workshop.is_carved {
  []
} else if hand.selected is none {
  for_the_stone
} else {
  all
}

pub fn run(key: Key) {
  match key {
    :nudge(distance, is_shifted) => hand.nudge(distance, is_shifted)
    :toggle_size => hand.toggle_size()
    :lower(steps) => hand.lower(steps)
    :toggle_join => hand.toggle_join_to_next()
    :let_go => hand.cancel_drag()
    :center => hand.center()
    :undo => hand.undo()
    :redo => hand.redo()
  }
}

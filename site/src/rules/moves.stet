// What a carver can do to an inscription. Each move gives a new one, or says why it can't be made.
import ./inscription { Inscription, spells_the_same }
import ./letter { Letter }
import ./pushing { Run, confine, group_of, make_way, shift }
import ./stone { Stone }

pub type Move = slide(index: Int, distance: Int) | slide_rest(index: Int, distance: Int)

pub table Refusal | reason: Str {
  crowded         | "That would leave too thin a wall between two letters."
}

pub fn apply(line: Inscription, move: Move, stone: Stone) -> Inscription fails Refusal {
  // No move adds, drops, changes or swaps a letter.
  claim if succeeds { spells_the_same(result, line) }

  var letters = copy line.letters
  changed = match move {
    :slide(index, distance) => slide(edit letters, group_of(letters, index), distance)
    :slide_rest(index, distance) => slide(edit letters, rest_from(letters, index), distance)
  }

  make_way(edit letters, changed)
  confine(edit letters, stone.stops(line.letters))
  confine(edit letters, stone.reach())
  line.rearranged(letters) else fail Refusal.crowded
}

fn rest_from(letters: [Letter], index: Int) -> Run {
  Run { first: group_of(letters, index).first, end: letters.size }
}

fn slide(edit letters: [Letter], run: Run, distance: Int) -> Run {
  shift(edit letters[run.first..run.end], distance)
  run
}

// A stone's lines, from the top down. Each is an Inscription, and keeps the rules by itself.
import ./inscription { Inscription, spells_the_same }
import ./letter { Letter, left_edge, length }
import ./moves { Move, Refusal, apply }
import ./pushing { shift }
import ./pushing_specs { is_moved_whole }
import ./stone { Stone, are_all_between, are_between }

// Which letter of which line. Both are counted from 0.
pub data Position { line: Int, index: Int }

pub fn Position.next(self) -> Position { Position { ..self, index: @index + 1 } }

// The same letters, in the same lines and the same order.
pub spec fn have_the_same_letters(a: [Inscription], b: [Inscription]) -> Bool {
  a.size == b.size and every n in 0..a.size { spells_the_same(a[n], b[n]) }
}

pub fn are_spelled_alike(a: [Inscription], b: [Inscription]) -> Bool {
  claim result == have_the_same_letters(a, b)

  if a.size != b.size { return false }
  for n, line in a {
    if not b[n].is_spelled_by(line.letters) { return false }
  }

  true
}

pub fn after_move(lines: [Inscription], line: Int, move: Move, stone: Stone) -> List<Inscription>
    fails Refusal {
  // Every letter stays in its line, and a move in one line never changes another.
  claim if succeeds {
    have_the_same_letters(result, lines)
      and every n, was in lines { n == line or identical(result[n], was) }
  }

  // In its own line, it does just what it would do alone.
  claim if succeeds {
    apply(lines[line], move, stone) returns moved and identical(result[line], moved)
  } else {
    apply(lines[line], move, stone) fails _
  }

  var changed = lines.list()
  changed[line] = apply(lines[line], move, stone)
  changed
}

pub fn centered(lines: [Inscription], width: Int) -> List<Inscription> {
  claim have_the_same_letters(result, lines)
  claim every n, was in lines {
    is_moved_whole(was.letters, result[n].letters) and is_centered(result[n].letters, width)
  }

  claim every n, was in lines {
    size = length(was.letters)
    takes_up(result[n].letters, (width - size) / 2, size)
  }

  // No line is taken off the face, or out of sight.
  claim every beyond: Int {
    if are_all_between(lines, -beyond, width + beyond) {
      are_all_between(result, -beyond, width + beyond)
    }
  }

  lines.map(line => centered_line(line, width))
}

fn centered_line(line: Inscription, width: Int) -> Inscription {
  claim spells_the_same(result, line)
  claim is_moved_whole(line.letters, result.letters) and is_centered(result.letters, width)
  claim takes_up(result.letters, (width - length(line.letters)) / 2, length(line.letters))
  claim every beyond: Int {
    if are_between(line.letters, -beyond, width + beyond) {
      are_between(result.letters, -beyond, width + beyond)
    }
  }

  var letters = copy line.letters
  shift(edit letters, (width - length(line.letters)) / 2 - left_edge(line.letters))
  line.rearranged(letters) else panic("moving the whole line broke a rule")
}

// Its two ends are equally far from their margins, within a millimeter.
pub spec fn is_centered(letters: [Letter], width: Int) -> Bool {
  every first in letters {
    every last in letters {
      (left, right) = (first.x + first.shape.left, last.x + last.shape.right)
      if are_between(letters, left, right) { (left - (width - right)).abs() <= 1 }
    }
  }
}

// Whether the letters begin at exactly `left`, and are exactly this long.
spec fn takes_up(letters: [Letter], left: Int, size: Int) -> Bool {
  letters.is_empty()
    or (are_between(letters, left, left + size)
      and not are_between(letters, left + 1, left + size)
      and not are_between(letters, left, left + size - 1))
}

pub fn lengths(lines: [Inscription]) -> List<Int> { lines.map(line => length(line.letters)) }

// A stone's lines, from the top down. Each is an Inscription, and keeps the rules by itself.
import ./inscription { Inscription, spells_the_same }
import ./letter { left_edge, length }
import ./moves { Move, Refusal, apply }
import ./pushing { shift }
import ./stone { Stone }

// Which letter of which line. Both are counted from 0.
pub data Position { line: Int, index: Int }

pub fn Position.next(self) -> Position { Position { ..self, index: @index + 1 } }

// The same letters, in the same lines and the same order.
pub spec fn have_the_same_letters(a: [Inscription], b: [Inscription]) -> Bool {
  a.size == b.size and every n in 0..a.size { spells_the_same(a[n], b[n]) }
}

pub fn are_spelled_alike(a: [Inscription], b: [Inscription]) -> Bool {
  claim result == have_the_same_letters(a, b)

  if a.size != b.size { return false }
  for n, line in a {
    if not b[n].is_spelled_by(line.letters) { return false }
  }

  true
}

pub fn after_move(lines: [Inscription], line: Int, move: Move, stone: Stone) -> List<Inscription>
    fails Refusal {
  var changed = lines.list()
  changed[line] = apply(lines[line], move, stone)
  changed
}

pub fn centered(lines: [Inscription], width: Int) -> List<Inscription> {
  claim have_the_same_letters(result, lines)

  lines.map(line => centered_line(line, width))
}

fn centered_line(line: Inscription, width: Int) -> Inscription {
  claim spells_the_same(result, line)

  var letters = copy line.letters
  shift(edit letters, (width - length(line.letters)) / 2 - left_edge(line.letters))
  line.rearranged(letters) else panic("moving the whole line broke a rule")
}

pub fn lengths(lines: [Inscription]) -> List<Int> { lines.map(line => length(line.letters)) }

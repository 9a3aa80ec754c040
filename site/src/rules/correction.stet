// Carries a setting over to the stone of a phrase that differs from it in one letter.
import ./bench { Bench }
import ./commission { Commission }
import ./inscription { Inscription }
import ./letter { Letter }
import ./pushing { confine }
import ./respelling { respelled }
import ./setting { Position, centered }
import ./stone { Stone }

// The letter `at` that position has changed, and `lines` is the setting on the new stone.
pub data Correction { at: Position, was: Letter, now: Letter, lines: List<Inscription> }

// This is none unless there's work on the bench to keep, and `next` changes just one of its
// letters.
pub fn Correction.of(bench: Bench, next: Commission) -> Correction? {
  if bench.lines == bench.job.first_draft { return none }
  at = try only_difference(bench.lines, next.first_draft)
  (was, now) = (bench.lines[at.line].letters[at.index], next.first_draft[at.line].letters[at.index])
  var lines = copy bench.lines
  lines[at.line] = respelled(lines[at.line], at.index, now.shape.mark)
  Correction { at, was, now, lines: placed_on(next.stone, lines) }
}

fn only_difference(a: [Inscription], b: [Inscription]) -> Position? {
  if a.size != b.size { return none }
  var found: Position? = none
  for line in 0..a.size {
    if a[line].letters.size != b[line].letters.size { return none }
    for index, letter in a[line].letters {
      if letter.shape.mark == b[line].letters[index].shape.mark { continue }
      if found is not none { return none }
      found = Position { line, index }
    }
  }

  found
}

// The new stone may have less room in sight, and a draft that's out of sight wouldn't open again.
fn placed_on(stone: Stone, lines: [Inscription]) -> List<Inscription> {
  centered(centered(lines, stone.width).map(line => in_sight(line, stone)), stone.width)
}

fn in_sight(line: Inscription, stone: Stone) -> Inscription {
  if stone.keeps_in_sight(line.letters) { return line }
  var letters = copy line.letters
  confine(edit letters, stone.reach())

  // The first draft is in sight, and no setting needs more room than that.
  if not stone.keeps_in_sight(letters) { panic("a line can't be brought into sight") }
  line.rearranged(letters) else panic("pushing a line in broke a rule")
}

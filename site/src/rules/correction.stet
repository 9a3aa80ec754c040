// Carries a setting over to the stone of a phrase that differs from it in one letter.
import ./bench { Bench }
import ./commission { Commission }
import ./inscription { Inscription }
import ./letter { Letter, length }
import ./losses { Losses, is_kept, is_kept_but_for }
import ./pushing { shift_back_or_push_in }
import ./pushing_specs { fills, is_moved_whole, is_slid }
import ./respelling { respelled }
import ./setting { Position, centered, is_centered }
import ./stone { Stone, are_between }
import ./tracing { belongs_to }

// The letter `at` that position has changed, and `lines` is the setting on the new stone.
pub data Correction {
  at: Position,
  was: Letter,
  now: Letter,
  lines: List<Inscription>,
  losses: Losses,
}

// This is none unless there's work on the bench to keep, and `next` changes just one of its
// letters.
pub fn Correction.of(bench: Bench, next: Commission) -> Correction? {
  claim (result is not none)
    == (bench.lines != bench.job.first_draft
      and any at: Position { differ_only_at(bench.lines, next.first_draft, at) })

  claim if result is some(made) {
    differ_only_at(bench.lines, made.lines, made.at)
      and made.was.shape.mark == bench.lines[made.at.line].letters[made.at.index].shape.mark
      and made.now.shape.mark == made.lines[made.at.line].letters[made.at.index].shape.mark
  }

  // It spells what was typed, and is in sight, which is what `restore` needs to bring it back.
  claim if result is some(made) {
    belongs_to(made.lines, next)
      and every line in made.lines { is_centered(line.letters, next.stone.width) }
  }

  // Every line keeps its small letters and joins, and its spacing too if it has room in sight.
  claim if result is some(made) {
    every n, line in bench.lines {
      kept = if n == made.at.line {
        respelled(line, made.at.index, made.now.shape.mark)
      } else {
        line
      }

      is_placed(kept.letters, made.lines[n].letters, next.stone)
    }
  }

  // It owns to a loss exactly when the setting wasn't kept.
  claim if result is some(made) {
    made.losses.is_empty() == is_kept(bench.lines, made.lines, made.at)
  }

  if bench.lines == bench.job.first_draft { return none }
  at = try only_difference(bench.lines, next.first_draft)
  (was, now) = (bench.lines[at.line].letters[at.index], next.first_draft[at.line].letters[at.index])
  var lines = copy bench.lines
  lines[at.line] = respelled(lines[at.line], at.index, now.shape.mark)
  placed = centered_in_sight(lines, next.stone)
  prove is_kept_but_for(bench.lines, placed, at)
  Correction { at, was, now, lines: placed, losses: Losses.of(bench.lines, placed, at) }
}

// They have as many letters in each line, and this is the one place where they aren't the same.
spec fn differ_only_at(a: [Inscription], b: [Inscription], at: Position) -> Bool {
  a.size == b.size
    and 0 <= at.line < a.size
    and 0 <= at.index < a[at.line].letters.size
    and every n, line in a {
      line.letters.size == b[n].letters.size and every i, letter in line.letters {
        (letter.shape.mark != b[n].letters[i].shape.mark) == (n == at.line and i == at.index)
      }
    }
}

spec fn is_placed(before: [Letter], after: [Letter], stone: Stone) -> Bool {
  is_slid(before, after)
    and if length(before) <= stone.width + 2 * stone.overhang { is_moved_whole(before, after) }
}

fn only_difference(a: [Inscription], b: [Inscription]) -> Position? {
  claim if result is some(at) { differ_only_at(a, b, at) }
  claim every at: Position {
    if differ_only_at(a, b, at) { result == at }
  }

  if a.size != b.size { return none }
  var found: Position? = none
  for line in 0..a.size {
    invariant is_found_before(a, b, found, line, 0)

    if a[line].letters.size != b[line].letters.size { return none }
    for index, letter in a[line].letters {
      invariant is_found_before(a, b, found, line, index)

      if letter.shape.mark == b[line].letters[index].shape.mark { continue }
      prove if found is some(first) {
        a[first.line].letters[first.index].shape.mark
          != b[first.line].letters[first.index].shape.mark
      }

      if found is not none { return none }
      found = Position { line, index }
    }
  }

  found
}

// Up to this letter of this line, `found` is the only place where they differ.
spec fn is_found_before(
  a: [Inscription],
  b: [Inscription],
  found: Position?,
  line: Int,
  index: Int,
) -> Bool {
  a.size == b.size
    and (if found is some(at) {
      0 <= at.line < a.size
        and 0 <= at.index < a[at.line].letters.size
        and (at.line < line or (at.line == line and at.index < index))
    })
    and every n in 0..a.size {
      (n >= line or a[n].letters.size == b[n].letters.size) and every i, letter in a[n].letters {
        if n < line or (n == line and i < index) {
          i < b[n].letters.size
            and (letter.shape.mark != b[n].letters[i].shape.mark)
              == (found is some(at) and at.line == n and at.index == i)
        }
      }
    }
}

// The new stone may have less room in sight, and a draft that's out of sight wouldn't open again.
// Each line is centered first, so that one that's too long is pushed in from both ends. It then
// fills the picture, and so is still centered.
fn centered_in_sight(lines: [Inscription], stone: Stone) -> List<Inscription> {
  claim result.size == lines.size and stone.keeps_all_in_sight(result)
  claim every n, line in lines {
    is_placed(line.letters, result[n].letters, stone)
      and is_centered(result[n].letters, stone.width)
  }

  placed = centered(lines, stone.width).map(line => brought_in_sight(line, stone))

  // The first draft is in sight, and no setting needs more room than that.
  if not stone.keeps_all_in_sight(placed) { panic("a line can't be brought into sight") }
  placed
}

fn brought_in_sight(line: Inscription, stone: Stone) -> Inscription {
  proved require is_centered(line.letters, stone.width)
  claim is_placed(line.letters, result.letters, stone)
  claim if are_between(result.letters, -stone.overhang, stone.width + stone.overhang) {
    is_centered(result.letters, stone.width)
  }

  reach = stone.reach()
  if length(line.letters) <= reach.right - reach.left { return line }
  var letters = copy line.letters
  shift_back_or_push_in(edit letters, reach)
  prove letters.is_empty() or fills(letters, reach)
  line.rearranged(letters) else panic("pushing a line in broke a rule")
}

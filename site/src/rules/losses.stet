// What a correction couldn't keep of a setting.
import ./inscription { Inscription, is_joined_at }
import ./letter { Letter }
import ./pushing_specs { step_to }
import ./setting { Position }

// The new letter may have lost its join on either side, or its small size. `respaced` has the lines
// in which two other neighbors are no longer as far apart.
pub data Losses { join_before: Bool, join_after: Bool, small_size: Bool, respaced: List<Int> }

// The new letter is `at` that position.
pub fn Losses.of(before: [Inscription], after: [Inscription], at: Position) -> Losses {
  require 0 <= at.line < before.size and after.size == before.size
  claim every n in 0..before.size {
    result.respaced.has(n) == not keeps_its_gaps(before[n].letters, after[n].letters, n, at)
  }

  claim if is_kept_but_for(before, after, at) { result.is_empty() == is_kept(before, after, at) }

  (was, now) = (before[at.line].letters, after[at.line].letters)
  var respaced = List<Int>()
  for n, line in before {
    if is_respaced(line.letters, after[n].letters, n, at) { respaced.push(n) }
  }

  Losses {
    join_before: is_joined_at(was, at.index) and not is_joined_at(now, at.index),
    join_after: is_joined_at(was, at.index + 1) and not is_joined_at(now, at.index + 1),
    small_size: was[at.index].is_small() and not now[at.index].is_small(),
    respaced,
  }
}

pub fn Losses.is_empty(self) -> Bool {
  not (@join_before or @join_after or @small_size) and @respaced.is_empty()
}

fn is_respaced(before: [Letter], after: [Letter], line: Int, at: Position) -> Bool {
  require after.size == before.size
  claim result == not keeps_its_gaps(before, after, line, at)

  for i in 1..before.size {
    if line == at.line and (i == at.index or i == at.index + 1) { continue }
    if after[i].x - after[i - 1].x != before[i].x - before[i - 1].x { return true }
  }

  false
}

// Every join and small letter is kept, and all neighbors that don't include the letter `at` that
// position are as far apart as before.
pub spec fn is_kept(before: [Inscription], after: [Inscription], at: Position) -> Bool {
  after.size == before.size and every n, line in before {
    keeps_its_gaps(line.letters, after[n].letters, n, at) and every i, was in line.letters {
      now = after[n].letters[i]
      (if was.is_joined { now.is_joined })
        and if was.shape.form.is_small { now.shape.form == was.shape.form }
    }
  }
}

// Only the letter `at` that position can have lost a join, or have stopped being small.
pub spec fn is_kept_but_for(before: [Inscription], after: [Inscription], at: Position) -> Bool {
  after.size == before.size and every n, line in before {
    after[n].letters.size == line.letters.size and every i, was in line.letters {
      now = after[n].letters[i]
      (now.is_joined == was.is_joined or (n == at.line and i - 1 <= at.index <= i))
        and if was.is_small() {
          now.shape.form == was.shape.form
            or (n == at.line and i == at.index and not now.is_small())
        }
    }
  }
}

spec fn keeps_its_gaps(before: [Letter], after: [Letter], line: Int, at: Position) -> Bool {
  after.size == before.size and every i in 1..before.size {
    (line == at.line and i - 1 <= at.index <= i) or step_to(after, i) == step_to(before, i)
  }
}

// The words in which the claims about pushing are written. None of this is built.
import ./letter { Letter }
import ./pushing { Run }
import ./wall { may_stand }
import ../lettering/shape { Span }

// Whether two letters would leave a wall, if they were this much further apart.
pub spec fn are_clear(earlier: Letter, later: Letter, further: Int) -> Bool {
  may_stand(earlier.shape.value, later.shape.value, later.x - earlier.x + further)
}

pub spec fn is_alike(a: Letter, b: Letter) -> Bool {
  identical(a.shape, b.shape) and a.is_joined == b.is_joined
}

// How far a letter's middle is past the one before it.
pub spec fn step_to(letters: [Letter], i: Int) -> Int {
  require 0 < i < letters.size

  letters[i].x - letters[i - 1].x
}

pub spec fn is_shifted(before: [Letter], after: [Letter], run: Run, distance: Int) -> Bool {
  after.size == before.size and every i, was in before {
    is_alike(was, after[i])
      and after[i].x == was.x + if run.first <= i < run.end { distance } else { 0 }
  }
}

// Whether a chain of joins runs from letter i to letter j.
pub spec fn are_one(letters: [Letter], i: Int, j: Int) -> Bool {
  require 0 <= i and j < letters.size

  every k in i + 1..j + 1 { letters[k].is_joined }
}

// The same letters in other places, with those that are joined still the same distance apart.
pub spec fn is_slid(before: [Letter], after: [Letter]) -> Bool {
  after.size == before.size and every j in 0..before.size {
    is_alike(before[j], after[j])
      and if j > 0 and before[j].is_joined {
        after[j].x - before[j].x == after[j - 1].x - before[j - 1].x
      }
  }
}

// Each group is clear of every other.
pub spec fn is_spaced(letters: [Letter]) -> Bool {
  every j in 0..letters.size {
    every i in 0..j {
      are_one(letters, i, j) or are_clear(letters[i], letters[j], 0)
    }
  }
}

// The same, except that the run may be too close to the rest.
pub spec fn is_spaced_but_for(letters: [Letter], run: Run) -> Bool {
  every j in 0..letters.size {
    every i in 0..j {
      (run.first <= i < run.end) != (run.first <= j < run.end)
        or are_one(letters, i, j)
        or are_clear(letters[i], letters[j], 0)
    }
  }
}

// The same, except that the run and the letters on its two sides may be too close to each other.
pub spec fn is_spaced_in_parts(letters: [Letter], run: Run) -> Bool {
  every j in 0..letters.size {
    every i in 0..j {
      i < run.first <= j
        or i < run.end <= j
        or are_one(letters, i, j)
        or are_clear(letters[i], letters[j], 0)
    }
  }
}

pub spec fn is_within(letters: [Letter], stops: Span) -> Bool {
  every letter in letters {
    stops.left <= letter.x + letter.shape.left and letter.x + letter.shape.right <= stops.right
  }
}

// There's no room to spare at either stop.
pub spec fn fills(letters: [Letter], stops: Span) -> Bool {
  not is_within(letters, stops)
    or ((any letter in letters { letter.x + letter.shape.left == stops.left })
      and any letter in letters { letter.x + letter.shape.right == stops.right })
}

// Closing the gap before this letter by a millimeter would break the wall or the order.
pub spec fn is_tight(letters: [Letter], index: Int) -> Bool {
  require 0 <= index <= letters.size

  any j in index..letters.size {
    any i in 0..index { not are_clear(letters[i], letters[j], -1) }
  }
}

// No gap has closed, and none has opened further than it had to.
pub spec fn is_opened_as_needed(before: [Letter], after: [Letter]) -> Bool {
  after.size == before.size and every j in 1..before.size {
    step_to(after, j) == step_to(before, j)
      or (step_to(after, j) > step_to(before, j) and is_tight(after, j))
  }
}

pub spec fn is_on_the_way(x: Int, from: Int, to: Int) -> Bool {
  min(from, to) <= x <= max(from, to)
}

// Each letter has its size and its join, and is as far from the first as it was.
pub spec fn is_moved_whole(before: [Letter], after: [Letter]) -> Bool {
  after.size == before.size and every i, was in before {
    is_alike(was, after[i]) and after[i].x - after[0].x == was.x - before[0].x
  }
}

// The letters from `first` on go as one, and no other moves. They stop short only where one more
// millimeter would take one of them past a stop, or too close to an earlier letter.
pub spec fn brings_the_rest(
  before: [Letter],
  after: [Letter],
  first: Int,
  distance: Int,
  stops: Span,
) -> Bool {
  require 0 <= first < before.size and after.size == before.size

  gone = after[first].x - before[first].x
  is_shifted(before, after, Run { first, end: before.size }, gone)
    and is_on_the_way(gone, 0, distance)
    and is_within(after, stops)
    and (gone == distance or any j in first..after.size {
      if distance > 0 {
        after[j].x + after[j].shape.right == stops.right
      } else {
        after[j].x + after[j].shape.left == stops.left
          or any i in 0..first { not are_clear(after[i], after[j], -1) }
      }
    })
}

// The run stays put, and no other letter goes further than in any other arrangement that makes way.
pub spec fn is_pushed_aside(before: [Letter], after: [Letter], run: Run) -> Bool {
  require 0 <= run.first <= run.end <= before.size

  is_slid(before, after)
    and (every i in run.first..run.end { after[i].x == before[i].x })
    and (every i in 0..run.first { after[i].x <= before[i].x })
    and (every i in run.end..before.size { after[i].x >= before[i].x })
    and if is_spaced_but_for(before, run) {
      is_spaced(after) and every other: List<Letter> {
        if is_slid(before, other) and is_spaced(other) {
          (if every i in run.first..run.end { other[i].x <= before[i].x } {
            every i in 0..run.first { is_on_the_way(after[i].x, before[i].x, other[i].x) }
          })
            and (if every i in run.first..run.end { other[i].x >= before[i].x } {
              every i in run.end..before.size { is_on_the_way(after[i].x, before[i].x, other[i].x) }
            })
        }
      }
    }
}

// If the letters can be arranged between the stops at all, they are, and none goes further than it
// must.
pub spec fn is_pushed_in(before: [Letter], after: [Letter], stops: Span) -> Bool {
  is_slid(before, after) and is_spaced(after) and every other: List<Letter> {
    if is_spaced(before)
        and is_slid(before, other)
        and is_spaced(other)
        and is_within(other, stops) {
      is_within(after, stops)
        and every i, was in before { is_on_the_way(after[i].x, was.x, other[i].x) }
    }
  }
}

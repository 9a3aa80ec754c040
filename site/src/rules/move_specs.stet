// What each move has to do, for the claims of `apply`. None of this is built.
import ./inscription { are_compatible, is_in_a_join }
import ./letter { Letter }
import ./moves { Move }
import ./pushing { Run }
import ./pushing_specs { is_on_the_way, is_slid, is_spaced, is_tight, is_within, step_to }
import ./wall { least_offset }
import ../lettering/shape { Form, Span, comes_in, is_one_stem }

// The join or the size that was asked for has changed, and no other.
pub spec fn is_as_asked(before: [Letter], move: Move, after: [Letter]) -> Bool {
  after.size == before.size and every i, was in before {
    after[i].shape.mark == was.shape.mark
      and after[i].is_joined == (move == :join(i) or (was.is_joined and move != :part(i)))
      and if move is :reshape(index, form) | :lift_with_rest(index, form, _) and index == i {
        after[i].shape.form == form
      } else if was.shape.form.is_small {
        after[i].shape.form == was.shape.form
      } else {
        not after[i].shape.form.is_small
      }
  }
}

pub spec fn may_reshape(letters: [Letter], index: Int, form: Form) -> Bool {
  0 <= index < letters.size
    and not is_in_a_join(letters, index)
    and form != :tall
    and comes_in(letters[index].shape.mark, form)
    and if form.is_small {
      (every i, other in letters {
        if (i - index).abs() == 1 { not other.is_small() }
      })
        and (letters[index].is_small()
          or 4 * letters.count(letter => letter.is_small()) < letters.size)
    }
}

// An I or a T can lend its one stem to only one side.
pub spec fn may_join(letters: [Letter], index: Int) -> Bool {
  if not 0 < index < letters.size { return false }
  (earlier, later) = (letters[index - 1], letters[index])
  are_compatible(earlier.shape.mark, later.shape.mark)
    and not (earlier.is_small() or later.is_small())
    and not (is_one_stem(earlier.shape.mark) and earlier.is_joined)
    and not (is_one_stem(later.shape.mark)
      and index + 1 < letters.size
      and letters[index + 1].is_joined)
}

// No letter goes backward, or past a stop. Those that are held come as near to the whole distance
// as any arrangement lets them, and if they can go all of it, the rest are pushed as little as they
// can be.
pub spec fn slides_well(
  before: [Letter],
  after: [Letter],
  held: Run,
  distance: Int,
  stops: Span,
) -> Bool {
  require 0 <= held.first and held.end <= before.size

  is_slid(before, after)
    and is_within(after, stops)
    and (every i, was in before {
      if distance >= 0 { after[i].x >= was.x } else { after[i].x <= was.x }
    })
    and (every i in held.first..held.end {
      is_on_the_way(after[i].x, before[i].x, before[i].x + distance)
    })
    and every other: List<Letter> {
      if is_slid(before, other) and is_spaced(other) and is_within(other, stops) {
        (every i in held.first..held.end {
          is_on_the_way(after[i].x, before[i].x + distance, other[i].x)
        })
          and if every i in held.first..held.end { other[i].x == before[i].x + distance } {
            every i, was in before { is_on_the_way(after[i].x, was.x, other[i].x) }
          }
      }
    }
}

// All neighbors are as far apart as they were, but for the letter at `index` and the one before it.
pub spec fn changes_only_gap(before: [Letter], after: [Letter], index: Int) -> Bool {
  after.size == before.size
    and every j in 1..before.size { j == index or step_to(after, j) == step_to(before, j) }
}

// A pair that's parted stands at least 12 mm beyond the wall. Any other that isn't being joined is
// as far apart as it was, or has opened no further than it had to.
pub spec fn keeps_the_other_gaps(before: [Letter], move: Move, after: [Letter]) -> Bool {
  after.size == before.size and every j in 1..before.size {
    (was, now) = (step_to(before, j), step_to(after, j))
    if move == :part(j) and before[j].is_joined {
      now >= least_offset(after[j - 1].shape.value, after[j].shape.value) + 12
    } else {
      move == :join(j) or now == was or (now > was and is_tight(after, j))
    }
  }
}

// What each of the two pushes does, and how its loop gets there.
part of pushing

spec fn is_free_on_left(before: [Letter], letter: Letter, stop: Int?, further: Int) -> Bool {
  (if stop is some(x) { letter.x + further + letter.shape.left >= x })
    and every earlier in before { are_clear(earlier, letter, further) }
}

spec fn is_free_on_right(letter: Letter, after: [Letter], stop: Int?, further: Int) -> Bool {
  (if stop is some(x) { letter.x - further + letter.shape.right <= x })
    and every later in after { are_clear(letter, later, further) }
}

// This distance frees the whole group, and one less wouldn't.
spec fn is_need_on_left(letters: [Letter], group: Run, stop: Int?, distance: Int) -> Bool {
  require 0 <= group.first <= group.end <= letters.size

  before = letters[..group.first]
  distance >= 0
    and (every j in group.first..group.end { is_free_on_left(before, letters[j], stop, distance) })
    and (distance == 0 or any j in group.first..group.end {
      not is_free_on_left(before, letters[j], stop, distance - 1)
    })
}

spec fn is_need_on_right(
  letters: [Letter],
  group: Run,
  from: Int,
  limit: Int,
  stop: Int?,
  distance: Int,
) -> Bool {
  require 0 <= group.first <= group.end <= from <= limit <= letters.size

  after = letters[from..limit]
  distance >= 0
    and (every i in group.first..group.end { is_free_on_right(letters[i], after, stop, distance) })
    and (distance == 0 or any i in group.first..group.end {
      not is_free_on_right(letters[i], after, stop, distance - 1)
    })
}

// The letters from `start` to `end` have gone right until they're free, and no further.
spec fn is_pushed_right(
  before: [Letter],
  after: [Letter],
  start: Int,
  end: Int,
  stop: Int?,
) -> Bool {
  is_slid(before, after)
    and 0 <= start <= end <= before.size
    and (every j in 0..before.size {
      if start <= j < end { after[j].x >= before[j].x } else { after[j].x == before[j].x }
    })
    and (every j in start..end {
      (if stop is some(x) { after[j].x + after[j].shape.left >= x })
        and every i in 0..j { are_one(before, i, j) or are_clear(after[i], after[j], 0) }
    })
    and every other: List<Letter> {
      if bounds_right(before, other, start, stop) {
        every j in start..end { after[j].x <= max(before[j].x, other[j].x) }
      }
    }
}

// Whether `other` shows a way to free the letters from `start` on.
spec fn bounds_right(before: [Letter], other: [Letter], start: Int, stop: Int?) -> Bool {
  require 0 <= start

  is_slid(before, other) and every j in start..before.size {
    (if stop is some(x) { other[j].x + other[j].shape.left >= x }) and every i in 0..j {
      are_one(before, i, j)
        or (are_clear(other[i], other[j], 0)
          and (are_clear(before[i], before[j], 0) or (i < start and before[i].x <= other[i].x)))
    }
  }
}

spec fn is_pushed_left(
  before: [Letter],
  after: [Letter],
  first: Int,
  start: Int,
  limit: Int,
  stop: Int?,
) -> Bool {
  is_slid(before, after)
    and 0 <= first <= start <= limit <= before.size
    and (every i in 0..before.size {
      if first <= i < start { after[i].x <= before[i].x } else { after[i].x == before[i].x }
    })
    and (every i in first..start {
      (if stop is some(x) { after[i].x + after[i].shape.right <= x })
        and every j in i + 1..limit { are_one(before, i, j) or are_clear(after[i], after[j], 0) }
    })
    and every other: List<Letter> {
      if bounds_left(before, other, start, limit, stop) {
        every i in first..start { after[i].x >= min(before[i].x, other[i].x) }
      }
    }
}

spec fn bounds_left(before: [Letter], other: [Letter], start: Int, limit: Int, stop: Int?) -> Bool {
  require start <= limit <= before.size

  is_slid(before, other) and every i in 0..start {
    (if stop is some(x) { other[i].x + other[i].shape.right <= x }) and every j in i + 1..limit {
      are_one(before, i, j)
        or (are_clear(other[i], other[j], 0)
          and (are_clear(before[i], before[j], 0) or (j >= start and before[j].x >= other[j].x)))
    }
  }
}

proof fn push_right_step(
  origin: [Letter],
  before: [Letter],
  after: [Letter],
  start: Int,
  group: Run,
  distance: Int,
  stop: Int?,
) {
  require is_pushed_right(origin, before, start, group.first, stop)
  require is_whole(origin, group)
    and group.first < group.end
    and are_one(origin, group.first, group.end - 1)
  require is_need_on_left(before, group, stop, distance)
    and is_shifted(before, after, group, distance)
  claim is_pushed_right(origin, after, start, group.end, stop)
}

proof fn push_left_step(
  origin: [Letter],
  before: [Letter],
  after: [Letter],
  start: Int,
  limit: Int,
  group: Run,
  distance: Int,
  stop: Int?,
) {
  require is_pushed_left(origin, before, group.end, start, limit, stop)
  require is_whole(origin, group)
    and group.first < group.end
    and are_one(origin, group.first, group.end - 1)
  require is_need_on_right(before, group, group.end, limit, stop, distance)
    and is_shifted(before, after, group, -distance)
  claim is_pushed_left(origin, after, group.first, start, limit, stop)
}

proof fn nothing_moves(before: [Letter], after: [Letter], stops: Span) {
  require is_pushed_in(before, after, stops) and is_spaced(before) and is_within(before, stops)
  claim identical(after, before)

  // Staying put is one of the arrangements, and no letter goes further than in any of them.
  prove is_slid(before, before)
}

// If there were room at a stop, the letters that were pushed in from it could all go back a step.
proof fn too_long_fills(before: [Letter], after: [Letter], stops: Span) {
  require is_pushed_in(before, after, stops) and is_spaced(before)
  require any letter in before { letter.x + letter.shape.left <= stops.left }
  require any letter in before { letter.x + letter.shape.right >= stops.right }
  claim fills(after, stops)

  if is_within(after, stops) {
    if every letter in after { letter.x + letter.shape.left > stops.left } {
      other = List.filled_by(after.size, i => {
        Letter { ..after[i], x: if before[i].x < after[i].x { after[i].x - 1 } else { after[i].x } }
      })

      prove is_slid(before, other) and is_spaced(other) and is_within(other, stops)
    }

    if every letter in after { letter.x + letter.shape.right < stops.right } {
      other = List.filled_by(after.size, i => {
        Letter { ..after[i], x: if before[i].x > after[i].x { after[i].x + 1 } else { after[i].x } }
      })

      prove is_slid(before, other) and is_spaced(other) and is_within(other, stops)
    }
  }
}

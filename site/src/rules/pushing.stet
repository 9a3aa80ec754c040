// There are two ways to make room. A `push` moves each letter only as far as it must, like beads
// on a wire, so the gaps behind it close. A `shift` moves a whole side or line as one, so its gaps
// stay. Joined letters always move together, and Inscription still checks whatever comes of it.
import ./letter { Letter, left_edge, length, right_edge }
import ./pushing_specs {
  are_clear, are_one, brings_the_rest, fills, is_alike, is_moved_whole, is_opened_as_needed,
  is_pushed_aside, is_pushed_in, is_shifted, is_slid, is_spaced, is_spaced_in_parts, is_within,
  step_to,
}
import ./wall { has_room, least_offset }
import ../lettering/shape { Span }

part proofs/pushing

// The letters from `first` up to, but not including, `end`.
pub data Run { first: Int, end: Int }

// A letter, and all that are joined to it.
pub fn group_of(letters: [Letter], index: Int) -> Run {
  require 0 <= index < letters.size
  claim result.first <= index < result.end and is_whole(letters, result)
  claim are_one(letters, result.first, result.end - 1)

  var first = index, end = index + 1
  while letters[first].is_joined { first -= 1 }
  while end < letters.size and letters[end].is_joined { end += 1 }
  Run { first, end }
}

pub fn shift(edit letters: [Letter], distance: Int) {
  claim every i, was in old letters {
    is_alike(was, letters[i]) and letters[i].x == was.x + distance
  }

  for edit letter in letters { letter.x += distance }
}

// Moves the letters from `first` on as one, as near to this distance as the stops and the earlier
// letters let them. If they haven't room between those, they spill past the right stop.
pub fn shift_rest(edit letters: [Letter], first: Int, distance: Int, stops: Span) {
  require first < letters.size and is_break(letters, first)
  spec rest = Run { first, end: (old letters).size }
  claim is_shifted(old letters, letters, rest, letters[first].x - (old letters)[first].x)
  claim every j in first..letters.size {
    is_free_on_left(letters[..first], letters[j], stops.left, 0)
  }

  claim if is_spaced(old letters) and is_within(old letters, stops) {
    brings_the_rest(old letters, letters, first, distance, stops)
  }

  room = stops.right - right_edge(letters[first..])
  shift(edit letters[first..], min(distance, room))
  need = need_on_left(letters, Run { first, end: letters.size }, stops.left)
  shift(edit letters[first..], need)
}

// Closes or opens one gap by shifting both halves of the line, so the other gaps stay as they were.
pub fn shift_to_offset(edit letters: [Letter], index: Int, offset: Int) {
  proved require 0 < index < letters.size
  claim every i, was in old letters { is_alike(was, letters[i]) }
  claim letters[index].x - letters[index - 1].x == offset
  claim every j, later in old letters {
    every i in 0..j {
      if (i < index) == (j < index) { letters[j].x - letters[i].x == later.x - (old letters)[i].x }
    }
  }

  change = offset - (letters[index].x - letters[index - 1].x)
  shift(edit letters[..index], -(change / 2))
  shift(edit letters[index..], change - change / 2)
}

// Pushes the other letters away from a run that has moved, as little as it can.
pub fn push_aside(edit letters: [Letter], run: Run) {
  require is_whole(letters, run)
  claim is_pushed_aside(old letters, letters, run)

  push_left(edit letters, run.first, run.end)
  push_right(edit letters, run.end)
}

// Moves all the letters on each side of a run away from it as one, as little as it can.
pub fn shift_sides_away(edit letters: [Letter], run: Run) {
  require is_whole(letters, run)
  claim is_slid(old letters, letters) and is_opened_as_needed(old letters, letters)
  claim if is_spaced_in_parts(old letters, run) { is_spaced(letters) }

  need = need_on_left(letters, run, none)
  shift(edit letters[..run.first], -need)
  open_gap(edit letters, run.end)
}

// Shifts the whole line back from a stop that it has passed, as far as the other stop lets it. If
// it's too long for that to be enough, it's then pushed in.
pub fn shift_back_or_push_in(edit letters: [Letter], stops: Span) {
  claim is_slid(old letters, letters) and is_spaced(letters)
  claim if is_spaced(old letters) and not fills(letters, stops) {
    is_moved_whole(old letters, letters)
  }

  // A line that's too long is left with no room at either stop.
  claim if is_spaced(old letters) and length(old letters) > stops.right - stops.left {
    letters.is_empty() or fills(letters, stops)
  }

  (to_left, to_right) = (stops.left - left_edge(letters), stops.right - right_edge(letters))
  shift(edit letters, 0.clamp(min(to_left, to_right), max(to_left, to_right)))
  spec slid = letters
  push_in(edit letters, stops)
  proof if is_spaced(old letters) and not letters.is_empty() {
    if to_left <= to_right {
      nothing_moves(slid, letters, stops)
    } else {
      too_long_fills(slid, letters, stops)
    }
  }
}

// Pushes the letters in from both stops. If they're too long, they spill past the right one.
pub fn push_in(edit letters: [Letter], stops: Span) {
  claim is_pushed_in(old letters, letters, stops)

  push_left(edit letters, letters.size, letters.size, stop: stops.right)
  push_right(edit letters, 0, stop: stops.left)
}

// Opens the gap before a letter, if there is one, by shifting the rest until the two sides are
// clear of each other. No other gap changes.
pub fn open_gap(edit letters: [Letter], index: Int) {
  claim is_slid(old letters, letters)
  claim every j in 1..letters.size {
    opened = step_to(letters, j) - step_to(old letters, j)
    if j == index { opened >= 0 } else { opened == 0 }
  }

  claim if is_spaced(old letters) { identical(letters, old letters) }
  claim if index < letters.size and is_break(old letters, index) {
    rest = Run { first: index, end: letters.size }
    opened = letters[index].x - (old letters)[index].x
    is_shifted(old letters, letters, rest, opened)
      and is_need_on_left(old letters, rest, none, opened)
  } else {
    identical(letters, old letters)
  }

  if not is_break(letters, index) { return }
  distance = need_on_left(letters, Run { first: index, end: letters.size }, none)
  shift(edit letters[index..], distance)
}

// Moves each group from `start` on until it's clear of the stop, and of every letter before it.
fn push_right(edit letters: [Letter], start: Int, stop: Int? = none) {
  proved require is_break(letters, start)
  claim is_pushed_right(old letters, letters, start, letters.size, stop)

  var first = start
  while first < letters.size {
    invariant is_pushed_right(old letters, letters, start, first, stop)

    spec before = letters
    group = Run { first, end: group_of(letters, first).end }
    distance = need_on_left(letters, group, stop)
    shift(edit letters[first..group.end], distance)
    proof push_right_step(old letters, before, letters, start, group, distance, stop)
    first = group.end
  }
}

// Moves each group before `start` until it's clear of the stop, and of the later letters up to
// `limit`.
fn push_left(edit letters: [Letter], start: Int, limit: Int, stop: Int? = none) {
  proved require is_whole(letters, Run { first: start, end: limit })
  claim is_pushed_left(old letters, letters, 0, start, limit, stop)

  var end = start
  while end > 0 {
    invariant is_break(old letters, end)
    invariant is_pushed_left(old letters, letters, end, start, limit, stop)

    spec before = letters
    group = Run { first: group_of(letters, end - 1).first, end }
    distance = need_on_right(letters, group, limit, stop)
    shift(edit letters[group.first..end], -distance)
    proof push_left_step(old letters, before, letters, start, limit, group, distance, stop)
    end = group.first
  }
}

// How much more room a group needs on its left.
fn need_on_left(letters: [Letter], group: Run, stop: Int?) -> Int {
  proved require is_whole(letters, group)
  claim is_need_on_left(letters, group, stop, result)

  var distance = 0
  for j in group.first..group.end {
    distance = max(distance, shortfall_on_left(letters[..group.first], letters[j], stop))
  }

  distance
}

fn need_on_right(letters: [Letter], group: Run, limit: Int, stop: Int?) -> Int {
  proved require is_whole(letters, group) and group.end <= limit <= letters.size
  claim is_need_on_right(letters, group, group.end, limit, stop, result)

  var distance = 0
  for i in group.first..group.end {
    distance = max(distance, shortfall_on_right(letters[i], letters[group.end..limit], stop))
  }

  distance
}

fn shortfall_on_left(before: [Letter], letter: Letter, stop: Int?) -> Int {
  claim result >= 0 and is_free_on_left(before, letter, stop, result)
  claim result == 0 or not is_free_on_left(before, letter, stop, result - 1)

  var distance = if stop is some(x) { max(x - letter.left(), 0) } else { 0 }
  for earlier in before { distance = max(distance, shortfall(earlier, letter)) }
  distance
}

fn shortfall_on_right(letter: Letter, after: [Letter], stop: Int?) -> Int {
  claim result >= 0 and is_free_on_right(letter, after, stop, result)
  claim result == 0 or not is_free_on_right(letter, after, stop, result - 1)

  var distance = if stop is some(x) { max(letter.right() - x, 0) } else { 0 }
  for later in after { distance = max(distance, shortfall(letter, later)) }
  distance
}

// How much further apart two letters have to be.
fn shortfall(earlier: Letter, later: Letter) -> Int {
  claim result >= 0 and are_clear(earlier, later, result)
  claim result == 0 or not are_clear(earlier, later, result - 1)

  (a, b, offset) = (earlier.shape, later.shape, later.x - earlier.x)
  if has_room(a.value, b.value, offset) { 0 } else { least_offset(a.value, b.value) - offset }
}

// Whether a run starts and ends without splitting a join.
pub fn is_whole(letters: [Letter], run: Run) -> Bool {
  run.first <= run.end and is_break(letters, run.first) and is_break(letters, run.end)
}

fn is_break(letters: [Letter], at: Int) -> Bool {
  at == letters.size or (0 <= at < letters.size and not letters[at].is_joined)
}

// Letters push each other along like beads on a wire, and joined ones move as one. This only
// proposes where they go. Inscription decides whether that keeps the rules.
import ./letter { Letter }
import ./wall { has_room, least_offset }
import ../lettering/shape { Span }

// The letters from `first` up to, but not including, `end`.
pub data Run { first: Int, end: Int }

// A letter, and all that are joined to it.
pub fn group_of(letters: [Letter], index: Int) -> Run {
  var first = index, end = index + 1
  while letters[first].is_joined { first -= 1 }
  while end < letters.size and letters[end].is_joined { end += 1 }
  Run { first, end }
}

pub fn shift(edit letters: [Letter], distance: Int) {
  for edit letter in letters { letter.x += distance }
}

// Pushes the other letters away from a run that has moved or changed, as little as it can.
pub fn make_way(edit letters: [Letter], run: Run) {
  push_left(edit letters[..run.end], run.first)
  push_right(edit letters, run.end)
}

// Pushes the letters in from both stops. If they're too long, they spill past the right one.
pub fn confine(edit letters: [Letter], stops: Span) {
  push_left(edit letters, letters.size, stop: stops.right)
  push_right(edit letters, 0, stop: stops.left)
}

// Moves each group from `start` on until it's clear of the stop, and of every letter before it.
fn push_right(edit letters: [Letter], start: Int, stop: Int? = none) {
  var first = start
  while first < letters.size {
    end = group_of(letters, first).end
    var distance = 0
    for moved in letters[first..end] {
      if stop is some(x) { distance = max(distance, x - moved.left()) }
      for earlier in letters[..first] { distance = max(distance, shortfall(earlier, moved)) }
    }

    shift(edit letters[first..end], distance)
    first = end
  }
}

// Moves each group before `start` until it's clear of the stop, and of every letter after it.
fn push_left(edit letters: [Letter], start: Int, stop: Int? = none) {
  var end = start
  while end > 0 {
    first = group_of(letters, end - 1).first
    var distance = 0
    for moved in letters[first..end] {
      if stop is some(x) { distance = max(distance, moved.right() - x) }
      for later in letters[end..] { distance = max(distance, shortfall(moved, later)) }
    }

    shift(edit letters[first..end], -distance)
    end = first
  }
}

// How much further apart two letters have to be.
fn shortfall(earlier: Letter, later: Letter) -> Int {
  (a, b, offset) = (earlier.shape, later.shape, later.x - earlier.x)
  if has_room(a.value, b.value, offset) { 0 } else { least_offset(a.value, b.value) - offset }
}

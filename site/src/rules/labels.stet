// Finds room for what's drawn beside the pairs of letters, so that none of it lies on the rest.
import ../lettering/shape { Span }

pub data Box { middle: Int, half_width: Int, top: Int, height: Int }

pub fn Box.overlaps(self, other: Box) -> Bool {
  claim result == not are_apart(self, other)

  (@middle - other.middle).abs() < @half_width + other.half_width
    and @top < other.top + other.height
    and other.top < @top + @height
}

// Gives each label the first of its choices that's clear. They choose in order, after `favored`,
// and then move aside for any that found no place.
pub fn place_labels(
  choices: [List<Box>],
  obstacles: [Box] = [],
  favored: Int? = none,
) -> List<Box?> {
  claim result.size == choices.size
  claim every i, place in result {
    if place is some(box) {
      choices[i].has(box) and is_clear(box, obstacles)
    } else {
      // A label is left out only if each of its choices is taken.
      every box in choices[i] { not is_clear(box, obstacles) or lies_on_any(box, result) }
    }
  }

  // No label lies on another.
  claim every i, place in result {
    every j, other in result {
      if i != j and place is some(a) and other is some(b) { are_apart(a, b) }
    }
  }

  // The favored label never loses its place to another.
  claim if favored is some(i) and result[i] is none {
    every box in choices[i] { not is_clear(box, obstacles) }
  }

  var places = List<Box?>.filled(choices.size, none)
  if favored is some(i) { places[i] = first_clear(choices[i], obstacles, places) }
  fill(edit places, choices, obstacles)
  for i in 0..choices.size {
    if places[i] is none { place_by_moving_others(edit places, i, choices, obstacles) }
  }

  // One that moved aside may have freed a place.
  fill(edit places, choices, obstacles)
  places
}

// A label that may go in as many rows as there are labels always finds a place, since each of the
// others can block only one.
pub proof fn a_row_is_free(
  choices: [List<Box>],
  places: [Box?],
  rows: [Int],
  height: Int,
  index: Int,
) {
  require places.size == choices.size == rows.size and 0 <= index < rows.size
  require every top in rows {
    any box in choices[index] { box.top == top }
  }

  require every box in choices[index] { box.height == height == 2 * box.half_width }
  require every place in places {
    if place is some(box) { box.height == height == 2 * box.half_width }
  }

  require if height > 0 {
    every r, top in rows {
      (every q in 0..r { top + height <= rows[q] }) and every place in places {
        if place is some(box) { rows.has(box.top) or top + height <= box.top }
      }
    }
  }

  require if places[index] is none {
    every box in choices[index] { lies_on_any(box, places) }
  }

  claim places[index] is not none

  if places[index] is none {
    tops = places.map(place => place?.top)

    // Every row would hold another label, which takes one more than there are.
    prove every top in rows { tops.has(some(top)) }
    pigeonhole(rows, top => some(top), tops)
  }
}

fn fill(edit places: [Box?], choices: [List<Box>], obstacles: [Box]) {
  proved require is_sound(places, choices, obstacles)
  claim is_sound(places, choices, obstacles) and keeps_all(old places, places)
  claim every i, place in places {
    if place is none {
      every box in choices[i] { not is_clear(box, obstacles) or lies_on_any(box, places) }
    }
  }

  for i in 0..choices.size {
    if places[i] is none { places[i] = first_clear(choices[i], obstacles, places) }
  }
}

// Gives a label one of its choices after all, if those that are in the way can go elsewhere.
fn place_by_moving_others(
  edit places: List<Box?>,
  index: Int,
  choices: [List<Box>],
  obstacles: [Box],
) {
  proved require is_sound(places, choices, obstacles)
  claim is_sound(places, choices, obstacles) and keeps_all(old places, places)

  for box in choices[index] {
    if obstacles.any(obstacle => box.overlaps(obstacle)) { continue }
    if moved_aside(places, index, box, choices, obstacles) is some(moved) {
      places = moved
      return
    }
  }
}

fn moved_aside(
  places: [Box?],
  index: Int,
  box: Box,
  choices: [List<Box>],
  obstacles: [Box],
) -> List<Box?>? {
  var moved =
    places.map(place => if place is some(other) and box.overlaps(other) { none } else { place })
  moved[index] = box
  for i in 0..places.size {
    if places[i] is not none and moved[i] is none {
      moved[i] = some(try first_clear(choices[i], obstacles, moved))
    }
  }

  moved
}

spec fn is_sound(places: [Box?], choices: [List<Box>], obstacles: [Box]) -> Bool {
  places.size == choices.size and every i, place in places {
    if place is some(a) {
      choices[i].has(a) and is_clear(a, obstacles) and every j, other in places {
        if i != j and other is some(b) { are_apart(a, b) }
      }
    }
  }
}

spec fn keeps_all(before: [Box?], after: [Box?]) -> Bool {
  every i, place in before { place is none or after[i] is not none }
}

pub spec fn are_apart(a: Box, b: Box) -> Bool {
  a.middle + a.half_width <= b.middle - b.half_width
    or b.middle + b.half_width <= a.middle - a.half_width
    or a.top + a.height <= b.top
    or b.top + b.height <= a.top
}

pub spec fn is_clear(box: Box, obstacles: [Box]) -> Bool {
  every obstacle in obstacles { are_apart(box, obstacle) }
}

pub spec fn lies_on_any(box: Box, places: [Box?]) -> Bool {
  any place in places { place is some(other) and not are_apart(box, other) }
}

fn first_clear(choices: [Box], obstacles: [Box], places: [Box?]) -> Box? {
  claim if result is some(box) {
    choices.has(box) and is_clear(box, obstacles) and not lies_on_any(box, places)
  } else {
    every box in choices { not is_clear(box, obstacles) or lies_on_any(box, places) }
  }

  // One choice is much like the next, so what was in the way of the last is tried first.
  var in_the_way: Box? = none
  for box in choices {
    invariant if in_the_way is some(other) { obstacles.has(other) or places.has(some(other)) }

    if in_the_way is some(other) and box.overlaps(other) { continue }
    in_the_way = first_under(box, obstacles, places)
    if in_the_way is none { return box }
  }

  none
}

fn first_under(box: Box, obstacles: [Box], places: [Box?]) -> Box? {
  for place in places {
    if place is some(other) and box.overlaps(other) { return other }
  }

  obstacles.first_where(obstacle => box.overlaps(obstacle))
}

// Where one label may go, with the best first. `homes` has where each would be if it were alone.
// It tries its own height and then each of `tops`. It goes sideways by up to `leeway`, but stays
// inside `bounds`, and is never nearer to another's home. If that leaves nowhere, one that
// `must_show` goes just inside the bounds.
pub fn choices_for(
  index: Int,
  homes: [Box],
  tops: [Int],
  leeway: Int,
  bounds: Span,
  must_show: Bool,
) -> List<Box> {
  spec own = homes[index]
  claim every box: Box {
    result.has(box)
      == (is_like(box, own, tops) and is_allowed(box.middle, own, homes, leeway, bounds, must_show))
  }

  claim if must_show {
    any box in result { box.top == own.top } and every top in tops {
      any box in result { box.top == top }
    }
  }

  home = homes[index]
  middles = middles_for(home, homes, leeway, bounds, must_show)
  push = push_on(home, homes)
  aim = if push.abs() <= leeway { home.middle + push } else { home.middle }
  at_each_top(home, nearest_first(middles, aim), [home.top])
    + at_each_top(home, nearest_first(middles, home.middle), tops)
}

fn nearest_first(middles: [Int], aim: Int) -> List<Int> {
  claim every x: Int { result.has(x) == middles.has(x) }

  middles.sorted_by(x => (x - aim).abs())
}

fn at_each_top(home: Box, middles: [Int], tops: [Int]) -> List<Box> {
  claim every box: Box {
    result.has(box) == (is_same_size(box, home) and middles.has(box.middle) and tops.has(box.top))
  }

  tops.flat_map(top => middles.map(middle => Box { ..home, middle, top }))
}

pub spec fn is_like(box: Box, home: Box, tops: [Int]) -> Bool {
  is_same_size(box, home) and (box.top == home.top or tops.has(box.top))
}

spec fn is_same_size(a: Box, b: Box) -> Bool {
  a.half_width == b.half_width and a.height == b.height
}

fn middles_for(home: Box, homes: [Box], leeway: Int, bounds: Span, must_show: Bool) -> List<Int> {
  claim every x: Int {
    result.has(x) == is_allowed(x, home, homes, leeway, bounds, must_show)
  }

  claim if must_show { not result.is_empty() }

  (least, most) = (bounds.left + home.half_width, bounds.right - home.half_width)
  var middles = List<Int>()
  for x in max(home.middle - leeway, least)..=min(home.middle + leeway, most) {
    if homes.all(other => (x - home.middle).abs() <= (x - other.middle).abs()) { middles.push(x) }
  }

  if middles.is_empty() and must_show { middles.push(home.middle.clamp(least, most)) }
  middles
}

// Whether a label's middle may be at x.
pub spec fn is_allowed(
  x: Int,
  home: Box,
  homes: [Box],
  leeway: Int,
  bounds: Span,
  must_show: Bool,
) -> Bool {
  (least, most) = (bounds.left + home.half_width, bounds.right - home.half_width)
  least <= x <= most
    and (is_near_home(x, home, homes, leeway)
      or (must_show and x == min(max(home.middle, least), most)))
}

pub spec fn is_near_home(x: Int, home: Box, homes: [Box], leeway: Int) -> Bool {
  off = (x - home.middle).abs()
  off <= leeway and every other in homes { off <= (x - other.middle).abs() }
}

// Two labels that meet each give way by half, so that neither strays far.
fn push_on(home: Box, homes: [Box]) -> Int {
  homes.filter(other => home.overlaps(other)).sum(other => {
    apart = home.middle - other.middle
    apart.sign() * (home.half_width + other.half_width - apart.abs()).ceil_div(2)
  })
}

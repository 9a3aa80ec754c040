// Where each join button goes.
import ../lettering/shape { top_row }
import ../pictures/frame { Frame }
import ../rules/labels { Box, a_row_is_free, are_apart, choices_for, place_labels }
import ../rules/letter { Letter }
import ../rules/move_specs { may_join }
import ../rules/moves { can_join }

// About a third of a button is above this line, unless it would then reach a letter's handle.
const level = 122.0
const below_handles = 106

// A button grows by this much under the pointer.
const hover_scale = 1.1

// A button may go this far sideways, which is half the width of an I.
const leeway = 14

// Each button's box, with the index of the later letter of its pair. None is ever left out: if
// there's no room under the line, a button goes over it. `diameter` is in the picture's units.
pub fn place_buttons(letters: [Letter], diameter: F64, frame: Frame) -> List<(Int, Box)> {
  // No button lies on another.
  claim every j in 0..result.size {
    every i in 0..j { not result[i].1.overlaps(result[j].1) }
  }

  // Each pair that's joined, or that can be, has a button, and no other does.
  claim result.map(button => button.0)
    == range_list(0, letters.size).filter(i => letters[i].is_joined or may_join(letters, i))

  claim every button in result {
    (index, box) = button
    is_square(box, half_width_for(diameter))
      and is_by_its_pair(box, between_uprights(letters[index - 1], letters[index]), frame)
  }

  var pairs = List<Int>()
  for index, letter in letters {
    if letter.is_joined or can_join(letters, index) { pairs.push(index) }
  }

  half_width = half_width_for(diameter)
  top = max((level - 0.35 * diameter).round().to_int_clamped(), below_handles)
  homes = pairs.map(index => Box {
    middle: between_uprights(letters[index - 1], letters[index]),
    half_width,
    top,
    height: 2 * half_width,
  })

  places = share_out(homes, half_width, frame)
  List.filled_by(pairs.size, i => (pairs[i], places[i] else panic("a button has no row")))
}

fn share_out(homes: [Box], half_width: Int, frame: Frame) -> List<Box?> {
  proved require every home in homes { is_square(home, half_width) and home.top >= top_row }
  claim result.size == homes.size

  // Every button finds a place, however large and however crowded they are.
  claim every place in result { place is not none }
  claim every i, place in result {
    if place is some(box) {
      is_square(box, half_width)
        and is_by_its_pair(box, homes[i].middle, frame)
        and every j in 0..i {
          if result[j] is some(other) { are_apart(other, box) }
        }
    }
  }

  rows = rows_above(homes.size, 2 * half_width)
  choices = List.filled_by(
    homes.size,
    i => choices_for(i, homes, rows, leeway, frame.sides(), must_show: true),
  )
  places = place_labels(choices)
  prove every place in places {
    if place is some(box) {
      is_square(box, half_width) and (box.top >= top_row or rows.has(box.top))
    }
  }

  prove every i in 0..places.size { places[i] is not none } by {
    a_row_is_free(choices, places, rows, 2 * half_width, i)
  }

  places
}

// One row is enough unless the browser's text is much enlarged, but each button could have its own.
fn rows_above(count: Size, height: Int) -> List<Int> {
  claim result.size == count
  claim if height > 0 {
    every r, top in result {
      top + height <= top_row and every q in 0..r { top + height <= result[q] }
    }
  }

  List.filled_by(count, row => top_row - height * (row + 1))
}

spec fn is_square(box: Box, half_width: Int) -> Bool {
  box.half_width == half_width and box.height == 2 * half_width
}

// It's in the picture, and near its pair unless an end of the picture has pushed it.
spec fn is_by_its_pair(box: Box, between: Int, frame: Frame) -> Bool {
  frame.shows(box.middle, box.half_width)
    and ((box.middle - between).abs() <= 14
      or box.middle == frame.nearest_shown(between, box.half_width))
}

fn half_width_for(diameter: F64) -> Int { (diameter * hover_scale / 2.0).ceil().to_int_clamped() }

// An I that isn't joined yet lists no upright, but its stem is at its middle.
fn between_uprights(earlier: Letter, later: Letter) -> Int {
  from = earlier.x + (earlier.shape.right_upright else 0)
  to = later.x + (later.shape.left_upright else 0)
  (from + to) / 2
}

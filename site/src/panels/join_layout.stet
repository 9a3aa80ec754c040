// Where each join button goes.
import ../lettering/shape { top_row }
import ../pictures/frame { Frame }
import ../rules/labels { Box, choices_for, settle }
import ../rules/letter { Letter }
import ../rules/moves { can_join }

// About a third of a button is above this line, unless it would then reach a letter's handle.
const level = 122.0
const below_handles = 106

// A button grows by this much under the pointer.
const hover_scale = 1.1

// A button may go this far sideways, which is half the width of an I.
const leeway = 14

// Each button's box, with the index of the later letter of its pair. None is ever left out: if
// there's no room under the line, a button goes over it. `diameter` is in the picture's units.
pub fn place_buttons(letters: [Letter], diameter: F64, frame: Frame) -> List<(Int, Box)> {
  // No button lies on another.
  claim every j in 0..result.size {
    every i in 0..j { not result[i].1.overlaps(result[j].1) }
  }

  var pairs = List<Int>()
  for index, letter in letters {
    if letter.is_joined or can_join(letters, index) { pairs.push(index) }
  }

  half_width = (diameter * hover_scale / 2.0).ceil().to_int_clamped()
  top = max((level - 0.35 * diameter).round().to_int_clamped(), below_handles)
  homes = pairs.map(index => Box {
    middle: between_uprights(letters[index - 1], letters[index]),
    half_width,
    top,
    height: 2 * half_width,
  })

  // One row is enough unless the browser's text is much enlarged, but each button could have its
  // own.
  rows_above = List.filled_by(pairs.size, row => top_row - 2 * half_width * (row + 1))
  places = settle(
    List.filled_by(
      pairs.size,
      i => choices_for(i, homes, rows_above, leeway, frame.sides(), must_show: true),
    )
  )
  List.filled_by(pairs.size, i => (pairs[i], places[i] else panic("a button has no row")))
}

// An I that isn't joined yet lists no upright, but its stem is at its middle.
fn between_uprights(earlier: Letter, later: Letter) -> Int {
  from = earlier.x + (earlier.shape.right_upright else 0)
  to = later.x + (later.shape.left_upright else 0)
  (from + to) / 2
}

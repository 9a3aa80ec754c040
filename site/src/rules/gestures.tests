import ../fixtures { after, spaced, steps, wide_stone }
import ../lettering/shape { Form }

// Drags the O of LOT, which is small, halfway up and 20 from the L. Low, it needs 58.
fn dragged(across: Int, down: Int, brings_rest: Bool) -> (Form, List<Int>) {
  line = after(spaced("LOT"), [:slide_rest(0, 300), :reshape(1, :middle), :slide_rest(1, -900)])
  grip = Grip { at: Position { line: 0, index: 1 }, brings_rest }
  moved = after_drag([line], grip, across, down, wide_stone)[0]
  (moved.letters[1].shape.form, steps(moved))
}

test dragged {
  3, 11, false => (Form.middle, [23, 147])
  3, 11, true  => (Form.middle, [23, 150])
  3, 13, false => (Form.low, [61, 147])
  3, 13, true  => (Form.low, [58, 150])
}

// Which move a nudge or a drag makes. Neither is ever refused.
import ./inscription { Inscription }
import ./move_specs { changes_only_gap }
import ./moves { Move }
import ./setting { Position, after_move }
import ./stone { Stone }

// A letter that's being moved, and whether all those after it in its line come along.
pub data Grip { at: Position, brings_rest: Bool }

pub fn after_slide(
  lines: [Inscription],
  grip: Grip,
  distance: Int,
  stone: Stone,
) -> List<Inscription> {
  (line, index) = (grip.at.line, grip.at.index)
  move: Move = if grip.brings_rest { :slide_rest(index, distance) } else { :slide(index, distance) }
  after_move(lines, line, move, stone) catch _ { panic("a slide broke a rule") }
}

// A small letter goes to the height that's nearest to the pointer, unless it's bringing the rest
// and has no room there.
pub fn after_drag(
  lines: [Inscription],
  grip: Grip,
  across: Int,
  down: Int,
  stone: Stone,
) -> List<Inscription> {
  // Whichever move it makes, bringing the rest changes at most one distance between neighbors.
  claim if grip.brings_rest {
    (before, after) = (lines[grip.at.line].letters, result[grip.at.line].letters)
    any gap in 0..before.size { changes_only_gap(before, after, gap) }
  }

  (line, index) = (grip.at.line, grip.at.index)
  was = lines[line].letters[index].shape.form
  form = was.dragged(down)
  if form == was { return after_slide(lines, grip, across, stone) }
  if grip.brings_rest {
    return after_move(lines, line, :lift_with_rest(index, form, across), stone) catch _ {
      after_slide(lines, grip, across, stone)
    }
  }

  lifted = after_move(lines, line, :reshape(index, form), stone) catch _ {
    panic("a lift broke a rule")
  }

  after_slide(lifted, grip, across, stone)
}

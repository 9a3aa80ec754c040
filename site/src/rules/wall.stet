// How close two letters may come, if they don't share a stroke.
import ../lettering/shape { Shape, Span, row_count }

// The least stone between two letters' grooves, in any direction. A capital is 100 high.
pub const wall = 5

// Each letter's middle is at least this far past those before it, so the order is never in doubt.
pub const least_step = 8

// Whether `later` is wholly to the right of `earlier` wherever their rows are close, with a wall of
// stone between them. `offset` is the distance from one's middle to the other's.
pub spec fn leaves_wall(earlier: Shape, later: Shape, offset: Int) -> Bool {
  opaque
  every i in 0..row_count { row_is_clear(earlier, later, offset, i) }
}

spec fn row_is_clear(earlier: Shape, later: Shape, offset: Int, i: Int) -> Bool {
  every j in 0..row_count {
    rows_are_apart(earlier.rows[i], later.rows[j], offset, j - i)
  }
}

spec fn rows_are_apart(earlier: Span?, later: Span?, offset: Int, rows_down: Int) -> Bool {
  a = earlier else return true
  b = later else return true
  rows_down.abs() > 5 or is_wall(offset + b.left - a.right, max(rows_down.abs() - 1, 0))
}

// Whether two corners that are this far across and down from each other have a wall between them.
spec fn is_wall(across: Int, down: Int) -> Bool {
  opaque
  across > 0 and across * across + down * down >= 5 * 5
}

// Whether two letters that don't share a stroke may stand this far apart.
pub spec fn may_stand(earlier: Shape, later: Shape, offset: Int) -> Bool {
  opaque
  offset >= 8 and leaves_wall(earlier, later, offset)
}

pub proof fn further_is_safe(earlier: Shape, later: Shape, near: Int, far: Int) {
  about may_stand(earlier, later, near), may_stand(earlier, later, far)
  claim if near <= far and may_stand(earlier, later, near) { may_stand(earlier, later, far) }
}

pub fn has_room(earlier: Shape, later: Shape, offset: Int) -> Bool {
  claim result == (offset >= least_step and leaves_wall(earlier, later, offset))

  // Most pairs are nowhere near each other, and their rows needn't be compared.
  if offset >= least_step and offset + later.left - earlier.right >= wall { return true }
  offset >= least_offset(earlier, later)
}

// The closest that two letters' middles can come.
pub fn least_offset(earlier: Shape, later: Shape) -> Int {
  claim result >= least_step and leaves_wall(earlier, later, result)
  claim result == least_step or not leaves_wall(earlier, later, result - 1)

  var least = least_step
  for i, row in earlier.rows {
    a = row else continue
    for j in max(i - wall, 0)..min(i + wall + 1, row_count) {
      invariant least >= least_step
      invariant every above in 0..i { row_is_clear(earlier, later, least, above) }
      invariant every k in 0..j { rows_are_apart(row, later.rows[k], least, k - i) }

      b = later.rows[j] else continue
      needed = a.right - b.left + clearance((j - i).abs())

      // Any closer, and these two rows would break the wall.
      prove not rows_are_apart(earlier.rows[i], later.rows[j], needed - 1, j - i)
      least = max(least, needed)
    }
  }

  least
}

// The room that's needed sideways between rows this far apart, to make a wall on the slant.
fn clearance(rows_apart: Int) -> Int {
  proved require 0 <= rows_apart <= wall
  claim every across: Int {
    is_wall(across, max(rows_apart - 1, 0)) == (across >= result)
  }

  match rows_apart {
    4 => 4
    5 => 3
    else => wall
  }
}

import ../fixtures { all_marks, shape_of }
import ../lettering/point { Point }
import ../lettering/shape { Form }

test "two I's stop with a wall between their serifs" {
  i = shape_of('I')
  expect least_offset(i, i) == 14 + 5 + 14
  expect has_room(i, i, 33) and not has_room(i, i, 32) and not has_room(i, i, -33)
}

// How far the later letter can get under, over or inside the earlier one.
fn overlap(earlier: Shape, later: Shape) -> Int {
  earlier.right - later.left - least_offset(earlier, later)
}

test "a small letter goes into a hollow that's at its height, and not into one that isn't" {
  expect overlap(shape_of('C'), shape_of('O', :middle)) > 50
  expect overlap(shape_of('C'), shape_of('O', :low)) < 0
  expect overlap(shape_of('L'), shape_of('I', :high)) > 20
  expect overlap(shape_of('T'), shape_of('O', :low)) > 15
  expect overlap(shape_of('H'), shape_of('I', :low)) < 0
}

fn distance_to_edge(point: Point, from: Point, to: Point) -> F64 {
  edge = to - from
  share = ((point - from).dot(edge) / max(edge.dot(edge), 0.000001)).clamp(0.0, 1.0)
  (point - from.toward(to, share)).length()
}

// From the corners of one letter's drawn outlines to the edges of another's. It uses no rows.
fn least_distance(corners_of: Shape, edges_of: Shape, offset: Int) -> F64 {
  shift = Point { x: F64(offset), y: 0.0 }
  corners = corners_of.strokes.flat_map(stroke => stroke.outline())
  var least = 1000.0
  for outline in edges_of.strokes.map(stroke => stroke.outline()) {
    for i, from in outline {
      to = outline[(i + 1) % outline.size]
      for corner in corners {
        least = min(least, distance_to_edge(corner - shift, from, to))
      }
    }
  }

  least
}

fn check_drawn_wall(earlier: Shape, later: Shape) {
  offset = least_offset(earlier, later)
  thinnest = min(least_distance(earlier, later, offset), least_distance(later, earlier, -offset))
  expect thinnest > 4.999

  // Rounding adds the most between rows that are 3 apart. Their ends are 5 across from each other,
  // so their grooves can be 7 across and 4 down.
  expect offset == least_step or thinnest * thinnest <= 7.0 * 7.0 + 4.0 * 4.0
}

test "the drawn grooves of any two letters leave the wall" (a: u8, b: u8, forms: (Form, Form)) {
  marks = all_marks.chars.list()
  earlier = Shape.of(marks[Int(a) % marks.size], forms.0) else return
  later = Shape.of(marks[Int(b) % marks.size], forms.1) else return
  check_drawn_wall(earlier, later)
}

test "the drawn grooves of the pairs that rounding keeps furthest apart leave just the wall" {
  check_drawn_wall(shape_of('X'), shape_of('6', :middle))
  check_drawn_wall(shape_of('9', :middle), shape_of('X'))
  check_drawn_wall(shape_of('6'), shape_of('9'))
}

import ../fixtures { all_marks, shape_of }

fn row_at(shape: Shape, y: Int) -> Span? { shape.rows[y - top_row] }

test "an I is wide at its serifs, and narrow at its waist" {
  i = shape_of('I')
  expect (i.left, i.right) == (-14, 14)
  expect row_at(i, -1) is none and row_at(i, 100) is none
  expect row_at(i, 0) == Span { left: -14, right: 14 }
  expect row_at(i, 50) == Span { left: -6, right: 6 }
}

test "uprights are measured from the middle, and an I has one to share only when it's tall" {
  expect (shape_of('H').left_upright, shape_of('H').right_upright) == (-31, 31)
  expect shape_of('I', :tall).left_upright == 0
  expect shape_of('I').left_upright is none
}

test "a small letter stands at the top, the middle or the foot of the line" {
  for (form, top) in [(Form.high, 0), (Form.middle, 24), (Form.low, 48)] {
    i = shape_of('I', form)
    for y in -24..120 { expect (row_at(i, y) is not none) == (top <= y < top + 52) }
  }
}

test "only an I can be tall, and punctuation can't be small" {
  expect row_at(shape_of('I', :tall), -20) is not none
  expect Shape.of('H', :tall) is none
  expect Shape.of('·', :low) is none
  expect not can_carve('Ж')
}

test "every corner of every groove is inside its shape's rows" (form: Form) {
  for mark in all_marks.chars {
    expect can_carve(mark)
    shape = Shape.of(mark, form) else continue
    for point in shape.strokes.flat_map(stroke => stroke.outline()) {
      // A corner on the line between two rows may be in either.
      near_rows = [point.y - 0.001, point.y + 0.001].filter_map(y => {
        row_at(shape, y.floor().to_int_clamped())
      })

      expect near_rows.any(span => F64(span.left) - 0.001 <= point.x <= F64(span.right) + 0.001)
    }
  }
}

test "a shape is no wider than its grooves, rounded outward, and its middle is between them" {
  form = each(Form.all)
  for mark in all_marks.chars {
    shape = Shape.of(mark, form) else continue
    xs = shape.strokes.flat_map(stroke => stroke.outline()).map(point => point.x)
    expect xs.any(x => x < F64(shape.left + 1)) and xs.any(x => x > F64(shape.right - 1))
    expect (shape.left + shape.right).abs() <= 1 and shape.left < 0 < shape.right
  }
}

// Moss stops at a row's ends, so a row that was too wide would leave bare stone in a gap.
test "each row ends within a millimeter of a groove that's drawn at its height" {
  form = each(Form.all)
  for mark in all_marks.chars {
    shape = Shape.of(mark, form) else continue
    var reached = List<(F64, F64)>.filled(row_count, (1000.0, -1000.0))
    for outline in shape.strokes.map(stroke => stroke.outline()) {
      for i, from in outline {
        to = outline[(i + 1) % outline.size]
        steps = (20.0 * (to - from).length()).to_int_clamped() + 1
        for step in 0..=steps {
          point = from.toward(to, F64(step) / F64(steps))
          for y in [point.y - 0.05, point.y + 0.05] {
            edit row = reached[y.floor().to_int_clamped() - top_row]
            row = (min(row.0, point.x), max(row.1, point.x))
          }
        }
      }
    }

    for i, row in shape.rows {
      span = row else continue
      expect F64(span.left) > reached[i].0 - 1.05 and F64(span.right) < reached[i].1 + 1.05
    }
  }
}

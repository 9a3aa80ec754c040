// A letter as the rules see it: how far its grooves reach to the left and the right, row by row.
import ./capitals
import ./chisel { Stroke }
import ./figures
import ./point { Point }

// Each row is one unit high. They take in a tall I's head and a Q's tail.
pub const top_row = -24
pub const row_count = 144
pub const capital_height = 100

const small_scale = 0.52

// A letter is full size, or tall if it's a joined I, or small at one of three heights.
pub table Form | is_small: Bool | drop: F64 {
  full         | false          | 0.0
  tall         | false          | 0.0
  high         | true           | 0.0
  middle       | true           | 24.0
  low          | true           | 48.0
}

const small_forms = [Form.high, Form.middle, Form.low]

// The small form that's this many heights lower, if there is one.
pub fn Form.lowered(self, steps: Int) -> Form? {
  small_forms.get((try small_forms.find(self)) + steps)
}

// The small form that's nearest, after moving down by this distance. A large letter stays as it is.
pub fn Form.dragged(self, down: Int) -> Form {
  if not @is_small { return self }
  small_forms.min_by(form => (form.drop - @drop - F64(down)).abs()) else self
}

pub data Span { left: Int, right: Int }

// Everything is measured from the letter's middle.
pub type Shape {
  pub readonly mark: Char,
  pub readonly form: Form,
  pub readonly strokes: List<Stroke>,
  pub readonly rows: List<Span?>,
  pub readonly left: Int,
  pub readonly right: Int,
  pub readonly left_upright: Int?,
  pub readonly right_upright: Int?,
}
  claim @rows.size == row_count
  claim every row in @rows {
    if row is some(span) { @left <= span.left <= span.right <= @right }
  }
  // Some row reaches each side.
  claim any row in @rows { row?.left == @left }
  claim any row in @rows { row?.right == @right }
  // A small letter's uprights are too short to share.
  claim if @form.is_small { @left_upright is none and @right_upright is none }
  claim comes_in(@mark, @form)
  claim (@left_upright is not none) == (joins_leftward(@mark) and @form == form_to_join(@mark))
  claim (@right_upright is not none) == (joins_rightward(@mark) and @form == form_to_join(@mark))
  // A lone stem is at the middle, and any other upright is well off to its side.
  claim if @left_upright is some(x) {
    if is_one_stem(@mark) { x == 0 } else { x <= -8 }
  }
  claim if @right_upright is some(x) {
    if is_one_stem(@mark) { x == 0 } else { x >= 8 }
  }

pub spec fn joins_leftward(mark: Char) -> Bool {
  mark is 'B' | 'D' | 'E' | 'F' | 'H' | 'I' | 'K' | 'L' | 'M' | 'N' | 'P' | 'R' | 'T'
}

pub spec fn joins_rightward(mark: Char) -> Bool { mark is 'H' | 'I' | 'M' | 'N' | 'T' | 'U' }
pub spec fn is_one_stem(mark: Char) -> Bool { mark is 'I' | 'T' }

pub spec fn form_to_join(mark: Char) -> Form {
  if mark == 'I' { :tall } else { :full }
}

pub spec fn comes_in(mark: Char, form: Form) -> Bool {
  match form {
    :full => mark is 'A'..='Z' | '0'..='9' | '&' | '.' | ',' | '\'' | ':' | '-' | '!' | '?' | '·'
    :tall => mark == 'I'
    :high | :middle | :low => mark is 'A'..='Z' | '0'..='9'
  }
}

pub fn can_carve(mark: Char) -> Bool { design(mark, :full) is not none }

// This is none for a mark that the carver doesn't know, or that doesn't come in this form.
pub fn Shape.of(mark: Char, form: Form) -> Shape? {
  claim if result is some(shape) { shape.mark == mark and shape.form == form }
  claim (result is not none) == comes_in(mark, form)

  drawn = try design(mark, form)
  scale = if form.is_small { small_scale } else { 1.0 }
  middle = middle_of(drawn)
  strokes =
    drawn.map(stroke => stroke.placed(scale, Point { x: -F64(middle) * scale, y: form.drop }))
  rows = rows_of(strokes)
  (left, right) = extent(rows)
  (left_upright, right_upright) = uprights_of(mark, form)
  Shape { mark, form, strokes, rows, left, right, left_upright, right_upright }
}

// A small letter doesn't, and nor does most punctuation.
pub fn Shape.spans_the_line(self) -> Bool {
  @rows[-top_row] is not none and @rows[capital_height - 1 - top_row] is not none
}

fn design(mark: Char, form: Form) -> List<Stroke>? {
  if form == :tall {
    return if mark == 'I' { capitals.tall_i() } else { none }
  }

  if form.is_small and mark is not 'A'..='Z' | '0'..='9' { return none }
  if mark is 'A'..='Z' { capitals.strokes(mark) } else { figures.strokes(mark) }
}

fn middle_of(strokes: [Stroke]) -> Int {
  xs = strokes.flat_map(stroke => stroke.outline()).map(point => point.x)
  (((xs.min() else 0.0) + (xs.max() else 0.0)) / 2.0).round().to_int_clamped()
}

// From A to Z. The build measures these, so proofs can read them, as they can't a drawing's floats.
const capitals_uprights: List<(Int?, Int?)> =
  "ABCDEFGHIJKLMNOPQRSTUVWXYZ".chars.list().map(measure_uprights)

fn measure_uprights(mark: Char) -> (Int?, Int?) {
  middle = middle_of(design(mark, :tall) else design(mark, :full) else panic("there's no {mark}"))
  (left, right) = capitals.uprights(mark)
  (left.map(x => x - middle), right.map(x => x - middle))
}

fn uprights_of(mark: Char, form: Form) -> (Int?, Int?) {
  can_join = mark is 'A'..='Z' and form == if mark == 'I' { Form.tall } else { Form.full }
  if can_join { capitals_uprights[Int(mark) - Int('A')] } else { (none, none) }
}

fn extent(rows: [Span?]) -> (Int, Int) {
  claim every row in rows {
    if row is some(span) { result.0 <= span.left and span.right <= result.1 }
  }

  claim any row in rows { row?.left == result.0 }
  claim any row in rows { row?.right == result.1 }

  some(some(first)) = rows.first_where(row => row is not none) else panic("a design has no grooves")
  var left = first.left, right = first.right
  for row in rows {
    span = row else continue
    (left, right) = (min(left, span.left), max(right, span.right))
  }

  (left, right)
}

fn rows_of(strokes: [Stroke]) -> List<Span?> {
  claim result.size == row_count
  claim run_left_to_right(result)

  var rows = List<Span?>.filled(row_count, none)
  for stroke in strokes {
    outline = stroke.outline()
    for i, point in outline {
      cover_edge(edit rows, point, outline[(i + 1) % outline.size])
    }
  }

  rows
}

// Widens each row that an edge crosses. It rounds outward, so a groove never pokes out of its rows.
fn cover_edge(edit rows: [Span?], a: Point, b: Point) {
  claim if run_left_to_right(old rows) { run_left_to_right(rows) }

  (upper, lower) = if a.y <= b.y { (a, b) } else { (b, a) }
  if lower.y - upper.y < 0.000001 { return }
  for y in upper.y.floor().to_int_clamped()..lower.y.ceil().to_int_clamped() {
    (entry, exit) = (x_at(upper, lower, F64(y)), x_at(upper, lower, F64(y + 1)))
    left = min(entry, exit).floor().to_int_clamped()
    right = max(entry, exit).ceil().to_int_clamped(low: left)
    known = rows[y - top_row] else Span { left, right }
    rows[y - top_row] = Span { left: min(left, known.left), right: max(right, known.right) }
  }
}

spec fn run_left_to_right(rows: [Span?]) -> Bool {
  every row in rows {
    if row is some(span) { span.left <= span.right }
  }
}

fn x_at(upper: Point, lower: Point, y: F64) -> F64 {
  upper.toward(lower, ((y - upper.y) / (lower.y - upper.y)).clamp(0.0, 1.0)).x
}

// The part of the scene that's shown. Every layer of the picture uses the inscription's own units.
import ../lettering/shape { Span }
import ../rules/stone { Stone }

// The slab goes this far beyond its margins, and above and below its lines.
pub const border = 34
pub fn slab_top(stone: Stone) -> Int { stone.top_of(0) - 58 }
pub const slab_bottom = 158
pub const ground = 186

// A single line has its flag in the sky, and its gauges in the earth. Stacked lines have their flag
// on the slab, and a row of gauges each, with its number in a gutter at both ends.
pub table Layout | sky: Int | gutter: Int {
  single         | 50       | 0
  stacked        | 4        | 52
}

pub fn Layout.of(stone: Stone) -> Layout {
  if stone.line_count == 1 { :single } else { :stacked }
}

// How deep the earth is under a single line.
const earth = 98

// Stacked rows of gauges begin this far under the ground.
const rim = 4
pub const gauge_row_height = 71
pub fn gauge_row_top(line: Int) -> Int { ground + rim + line * gauge_row_height }

pub data Frame { left: Int, width: Int, top: Int, height: Int }

pub fn Frame.around(stone: Stone) -> Frame {
  layout = Layout.of(stone)
  side = max(stone.overhang, border + 26) + 6 + layout.gutter
  top = slab_top(stone) - layout.sky
  bottom = match layout {
    :single => ground + earth
    :stacked => gauge_row_top(stone.line_count)
  }

  Frame { left: -side, width: stone.width + 2 * side, top, height: bottom - top }
}

pub fn Frame.within_gutters(self) -> Frame {
  gutter = Layout.stacked.gutter
  Frame { ..self, left: @left + gutter, width: @width - 2 * gutter }
}

pub fn Frame.sides(self) -> Span { Span { left: @left, right: @left + @width } }
pub fn Frame.view_box(self) -> Text { "{@left} {@top} {@width} {@height}" }

// Whether something this wide is wholly inside the picture.
pub spec fn Frame.shows(self, middle: Int, half_width: Int) -> Bool {
  @left <= middle - half_width and middle + half_width <= @left + @width
}

// The nearest to `middle` that such a thing can be.
pub spec fn Frame.nearest_shown(self, middle: Int, half_width: Int) -> Int {
  min(max(middle, @left + half_width), @left + @width - half_width)
}

// These place an HTML control over the picture, as percentages of its size.
pub fn Frame.across(self, x: Int) -> F64 { @wide(x - @left) }
pub fn Frame.wide(self, units: Int) -> F64 { 100.0 * F64(units) / F64(@width) }
pub fn Frame.down(self, y: Int) -> F64 { @high(y - @top) }
pub fn Frame.high(self, units: Int) -> F64 { 100.0 * F64(units) / F64(@height) }

// The part of the scene that's shown. Every layer of the picture uses the inscription's own units.
import ../lettering/shape { Span }
import ../rules/stone { Stone }

// The slab goes this far beyond its margins, and above and below its lines.
pub const border = 34
pub fn slab_top(stone: Stone) -> Int { stone.top_of(0) - 58 }
pub const slab_bottom = 158
pub const ground = 186

// The flag flies in the sky, and the gauges are in the earth.
const sky = 50
const earth = 98

pub data Frame { left: Int, width: Int, top: Int, height: Int }

pub fn Frame.around(stone: Stone) -> Frame {
  side = max(stone.overhang, border + 26) + 6
  top = slab_top(stone) - sky
  Frame { left: -side, width: stone.width + 2 * side, top, height: ground + earth - top }
}

pub fn Frame.sides(self) -> Span { Span { left: @left, right: @left + @width } }
pub fn Frame.view_box(self) -> Text { "{@left} {@top} {@width} {@height}" }

// Whether something this wide is wholly inside the picture.
pub spec fn Frame.shows(self, middle: Int, half_width: Int) -> Bool {
  @left <= middle - half_width and middle + half_width <= @left + @width
}

// The nearest to `middle` that such a thing can be.
pub spec fn Frame.nearest_shown(self, middle: Int, half_width: Int) -> Int {
  min(max(middle, @left + half_width), @left + @width - half_width)
}

// These place an HTML control over the picture, as percentages of its size.
pub fn Frame.across(self, x: Int) -> F64 { @wide(x - @left) }
pub fn Frame.wide(self, units: Int) -> F64 { 100.0 * F64(units) / F64(@width) }
pub fn Frame.down(self, y: Int) -> F64 { @high(y - @top) }
pub fn Frame.high(self, units: Int) -> F64 { 100.0 * F64(units) / F64(@height) }

// Helpers that write the `d` of an SVG path.
import ../lettering/point { Point }

pub fn polygon(points: [Point]) -> Text { "{polyline(points)}Z" }
pub fn polyline(points: [Point]) -> Text { "M" + points.map(pair).join("L") }

// Lines of no length, which a round pen draws as dots.
pub fn dots(points: [Point]) -> Text { points.map(point => "M{pair(point)}h0").join("") }

fn pair(point: Point) -> Text { "{point.x.round_to(1)} {point.y.round_to(1)}" }

// A place or a direction on the stone. y points down, from 0 at the top of a capital to 100 at its
// foot.
pub data Point { x: F64, y: F64 }
pub Point is vector

pub fn Point.length(self) -> F64 { @x.hypot(@y) }
pub fn Point.unit(self) -> Point { self / max(@length(), 0.000001) }
pub fn Point.dot(self, other: Point) -> F64 { @x * other.x + @y * other.y }
pub fn Point.cross(self, other: Point) -> F64 { @x * other.y - @y * other.x }
pub fn Point.quarter_turn(self) -> Point { Point { x: -@y, y: @x } }
pub fn Point.toward(self, other: Point, share: F64) -> Point { self + (other - self) * share }

// 0 degrees is to the right, and 90 is down.
pub fn heading(degrees: F64) -> Point {
  Point { x: degrees.to_radians().cos(), y: degrees.to_radians().sin() }
}

// The digits and the punctuation, in the same hand as the capitals.
import ./capitals { ring }
import ./chisel { Stroke, arm, curve, knot, pit, stem, thick, thin }
import ./point { Point }

// The Romans parted their words with a point at half height, and not with a space.
pub const word_point = '·'

pub fn strokes(mark: Char) -> List<Stroke>? {
  match mark {
    '0' => [ring(26)]
    '1' => [
      stem((-2, 0), (-20, 16), 2.0, :plain, :pointed),
      stem((0, 0), (0, 100), thick, :plain, :serif),
    ]
    '2' => [
      curve(
        [
          knot(0, 22, 285, thin),
          knot(23, 1.5, 0, thin),
          knot(44, 27, 90, thick),
          knot(3, 97, 130, thin),
        ],
        start: :pointed,
      ),
      arm(97.4, 0, 52, :plain, :near_spur),
    ]
    '3' => [
      curve(
        [
          knot(2, 14, 305, thin),
          knot(22, 1.5, 0, thin),
          knot(40, 22, 90, 5.2),
          knot(14, 47, 172, thin),
        ],
        start: :pointed,
      ),
      curve(
        [
          knot(14, 47, 355, thin),
          knot(44, 72, 90, thick),
          knot(18, 98.5, 180, thin),
          knot(0, 91, 210, thin),
        ],
        finish: :beak,
      ),
    ]
    '4' => [
      stem((39, 0), (0, 70), thin, :plain, :plain),
      arm(68, -2, 58, :plain, :plain),
      stem((42, 0), (42, 100), thick, :plain, :serif),
    ]
    '5' => [
      stem((9, 0), (5, 43), thin, :plain, :plain),
      arm(thin, 7, 43, :plain, :far_spur),
      curve(
        [
          knot(3, 41, 355, thin),
          knot(43, 70, 90, thick),
          knot(17, 98.5, 180, thin),
          knot(0, 92, 210, thin),
        ],
        finish: :beak,
      ),
    ]
    '6' => [six()]
    '7' => [arm(thin, 0, 50, :far_spur, :plain), stem((49, 0), (14, 100), 4.6, :plain, :plain)]
    '8' => [eight()]
    '9' => [six().placed(-1.0, Point { x: 0, y: 100 })]
    '&' => ampersand()
    '.' => [pit(0, 93, 7)]
    ',' => [comma(88)]
    '\'' => [comma(0)]
    ':' => [pit(0, 40, 7), pit(0, 93, 7)]
    '-' => [arm(54, 0, 28, :plain, :plain)]
    '!' => [stem((0, 0), (0, 74), thick, :plain, :pointed), pit(0, 93, 7)]
    '?' => [
      curve(
        [
          knot(0, 9, 330, thin),
          knot(17, 1.5, 0, thin),
          knot(37, 23, 90, thick),
          knot(22, 49, 135, 4.0),
          knot(14, 75, 90, thin),
        ],
        start: :beak,
        finish: :pointed,
      ),
      pit(14, 93, 7),
    ]
    else => if mark == word_point { [pit(0, 50, 8.5)] } else { none }
  }
}

fn comma(top: F64) -> Stroke {
  curve([knot(0, top, 80, 5.0), knot(-6, top + 26.0, 125, 3.0)], finish: :pointed)
}

fn six() -> Stroke {
  curve(
    [
      knot(42, 0, 172, thin),
      knot(0, 62, 90, thick),
      knot(24, 98.5, 0, thin),
      knot(46, 70, 270, thick),
      knot(24, 43, 180, thin),
      knot(5, 52, 140, thin),
    ],
    start: :pointed,
    finish: :pointed,
  )
}

fn eight() -> Stroke {
  curve([
    knot(23, 48, 325, thin),
    knot(42, 21, 270, 3.6),
    knot(23, 1.5, 180, thin),
    knot(4, 22, 90, 4.2),
    knot(23, 48, 38, thick),
    knot(46, 76, 90, 4.6),
    knot(23, 98.5, 180, thin),
    knot(0, 76, 270, 4.0),
    knot(23, 48, 325, thin),
  ])
}

fn ampersand() -> List<Stroke> {
  [
    curve(
      [
        knot(70, 50, 100, thin),
        knot(26, 98.5, 180, thin),
        knot(0, 74, 270, thick),
        knot(25, 44, 325, thin),
        knot(45, 18, 270, 3.6),
        knot(29, 1.5, 180, thin),
        knot(13, 19, 90, 4.0),
        knot(38, 60, 50, thick),
        knot(84, 99.5, 5, thin),
      ],
      start: :pointed,
      finish: :pointed,
    ),
  ]
}

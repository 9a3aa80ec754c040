// The Roman capitals, as the strokes that cut them. Each is 100 high. Thin strokes come first,
// since a deeper groove is cut through a shallower one.
import ./chisel { End, Stroke, arm, curve, knot, medium, stem, thick, thin }

// A curve has to be a little heavier than a stem to look as heavy.
const round = 6.4

// The levels of the arms that lie along a letter's top and its foot.
const top = thin
const foot = 100.0 - thin

pub fn strokes(letter: Char) -> List<Stroke>? {
  match letter {
    'A' => [
      arm(62, 15, 54, :plain, :plain),
      stem((37, -2), (0, 100), thin, :pointed, :serif),
      stem((37, -2), (72, 100), thick, :pointed, :serif),
    ]
    'B' => [bowl(top, 47, 34), bowl(47, foot, 42), closed_stem()]
    'C' => [open_round(:beak)]
    'D' => [bowl(top, foot, 70), closed_stem()]
    'E' => [top_arm(42), middle_arm(), foot_arm(45), closed_stem()]
    'F' => [top_arm(42), middle_arm(), half_closed_stem()]
    'G' => [open_round(:plain), stem((68, 56), (68, 94), 5.2, :serif, :plain)]
    'H' => [arm(48, 0, 62, :plain, :plain), upright(0), upright(62)]
    'I' => [upright(0)]
    'J' => [
      curve(
        [knot(0, 70, 90, thick), knot(0, 84, 90, thick), knot(-22, 116, 170, thin)],
        finish: :pointed,
      ),
      stem((0, 0), (0, 76), thick, :serif, :flush),
    ]
    'K' => [
      stem((48, 0), (4, 50), thin, :serif, :plain),
      stem((9, 46), (55, 100), 5.2, :plain, :far_serif),
      upright(0),
    ]
    'L' => [foot_arm(45), stem((0, 0), (0, 100), thick, :serif, :near_serif)]
    'M' => [
      stem((0, 0), (0, 100), medium, :near_serif, :serif),
      stem((81, 0), (42, 101), thin, :plain, :pointed),
      stem((3, 0), (42, 101), thick, :plain, :pointed),
      stem((84, 0), (84, 100), thick, :far_serif, :serif),
    ]
    'N' => [
      stem((0, 0), (0, 100), medium, :near_serif, :serif),
      stem((66, 0), (66, 100), medium, :serif, :plain),
      stem((3, 0), (63, 100), 5.4, :plain, :plain),
    ]
    'O' => [ring(41)]
    'P' => [bowl(top, 55, 40), half_closed_stem()]
    'Q' => [
      curve(
        [knot(-2, 97, 20, thin), knot(24, 108, 25, 4.8), knot(58, 117, 0, thin)],
        finish: :pointed,
      ),
      ring(41),
    ]
    'R' => [
      curve(
        [knot(15, 51, 55, 4.6), knot(39, 85, 54, thick), knot(66, 99.5, 0, thin)],
        finish: :pointed,
      ),
      bowl(top, 52, 38),
      half_closed_stem(),
    ]
    'S' => [
      curve(
        [
          knot(42, 9, 208, thin),
          knot(23, 1.5, 180, thin),
          knot(2, 23, 90, 4.2),
          knot(23, 49, 38, round),
          knot(44, 76, 90, 4.4),
          knot(20, 98.5, 180, thin),
          knot(-1, 90, 212, thin),
        ],
        start: :beak,
        finish: :beak,
      ),
    ]
    'T' => [arm(top, -36, 36, :far_spur, :far_spur), stem((0, 0), (0, 100), thick, :plain, :serif)]
    'U' => [
      curve([
        knot(0, 52, 90, thick),
        knot(0, 66, 90, thick),
        knot(29, 98.5, 0, thin),
        knot(59, 82, -50, thin),
      ]),
      stem((0, 0), (0, 58), thick, :serif, :flush),
      stem((60, 0), (60, 100), 4.6, :serif, :far_serif),
    ]
    'V' => vee(0, 35, 70)
    'W' => [
      stem((54, 0), (29, 102), thin, :pointed, :pointed),
      stem((108, 0), (79, 102), thin, :serif, :pointed),
      stem((0, 0), (29, 102), thick, :serif, :pointed),
      stem((54, 0), (79, 102), thick, :pointed, :pointed),
    ]
    'X' => [
      stem((55, 0), (-1, 100), thin, :serif, :serif),
      stem((2, 0), (56, 100), 5.4, :serif, :serif),
    ]
    'Y' => [
      stem((60, 0), (32, 57), thin, :serif, :plain),
      stem((0, 0), (30, 57), 5.2, :serif, :plain),
      stem((30, 54), (30, 100), thick, :plain, :serif),
    ]
    'Z' => [
      arm(top, 0, 52, :far_spur, :plain),
      arm(foot, 4, 60, :plain, :near_spur),
      stem((53, 0), (3, 100), thick, :plain, :plain),
    ]
    else => none
  }
}

// Where a capital has a straight upright of full height that faces left, and one that faces right.
// The one stem of an I or a T faces both ways.
pub table uprights(letter: Char) -> (Int?, Int?) {
  'B' or 'D' or 'E' or 'F' or 'K' or 'L' or 'P' or 'R' => (0, none)
  'I' or 'T' => (0, 0)
  'H'        => (0, 62)
  'M'        => (0, 84)
  'N'        => (0, 66)
  'U'        => (none, 60)
  else       => (none, none)
}

// An I that shares its neighbor's stem rises above the line, as the Romans cut it, or it would
// vanish.
pub fn tall_i() -> List<Stroke> { [stem((0, -22), (0, 100), thick, :serif, :serif)] }

// An O that's centered on 0. Its thinnest points lean to the left, as a flat brush leaves them.
pub fn ring(radius: F64) -> Stroke {
  curve([
    knot(0, 1.5, 0, thin),
    knot(radius, 48, 90, round),
    knot(0, 98.5, 180, thin),
    knot(-radius, 52, 270, round),
    knot(0, 1.5, 0, thin),
  ])
}

fn upright(x: F64) -> Stroke { stem((x, 0), (x, 100), thick, :serif, :serif) }
fn closed_stem() -> Stroke { stem((0, 0), (0, 100), thick, :near_serif, :near_serif) }
fn half_closed_stem() -> Stroke { stem((0, 0), (0, 100), thick, :near_serif, :serif) }
fn top_arm(length: F64) -> Stroke { arm(top, 0, length, :plain, :far_spur) }
fn middle_arm() -> Stroke { arm(48, 0, 37, :plain, :beak) }
fn foot_arm(length: F64) -> Stroke { arm(foot, 0, length, :plain, :near_spur) }

fn vee(left: F64, tip: F64, right: F64) -> List<Stroke> {
  [
    stem((right, 0), (tip, 102), thin, :serif, :pointed),
    stem((left, 0), (tip, 102), thick, :serif, :pointed),
  ]
}

// A loop that leaves the stem at one level and comes back to it at another.
fn bowl(from: F64, to: F64, reach: F64) -> Stroke {
  shoulder = reach * 0.3
  curve([
    knot(0, from, 0, thin),
    knot(shoulder, from, 0, thin),
    knot(reach, (from + to) / 2.0, 90, round),
    knot(shoulder, to, 180, thin),
    knot(0, to, 180, thin),
  ])
}

// The curve of a C or a G.
fn open_round(finish: End) -> Stroke {
  curve(
    [
      knot(71, 9, 203, thin),
      knot(45, 1.5, 180, thin),
      knot(0, 50, 90, round),
      knot(45, 98.5, 0, thin),
      knot(72, 91, -23, thin),
    ],
    start: :beak,
    finish: finish,
  )
}

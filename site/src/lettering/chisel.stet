// Turns the line that a chisel follows into a V-cut groove, which swells, tapers and ends in
// serifs.
import ./point { Point, heading }

// These are half of a stroke's width.
pub const thick = 5.8
pub const medium = 3.6
pub const thin = 2.6

// A cut across a groove: its two edges, and the deepest point between them.
pub data Rib { near: Point, floor: Point, far: Point }
pub data Stroke { ribs: List<Rib> }

// How a stroke ends. A flush end runs on into another stroke. Its near side is the left of a stem,
// or the top of an arm.
pub table End | near_flare: F64 | far_flare: F64 | ramp: F64 {
  plain       | 0.0             | 0.0            | 2.0
  flush       | 0.0             | 0.0            | 0.0
  pointed     | 0.0             | 0.0            | 0.0
  serif       | 7.5             | 7.5            | 5.0
  near_serif  | 7.5             | 0.0            | 4.0
  far_serif   | 0.0             | 7.5            | 4.0
  near_spur   | 10.0            | 0.0            | 3.5
  far_spur    | 0.0             | 10.0           | 3.5
  beak        | 4.5             | 4.5            | 3.5
}

// A curve passes through x and y at a heading in degrees, with this much weight.
pub data Knot { at: Point, heading: Point, weight: F64 }

// One place along a stroke, before its ends are shaped.
data Step { at: Point, across: Point, weight: F64 }

const flare_length = 13.0
const taper_length = 30.0
const steps_in_a_bend = 12

// Straight strokes need ribs only near their ends, where their width changes.
const end_distances: List<F64> = [0.0, 1.0, 2.0, 3.5, 5.0, 7.0, 10.0, 15.0, 22.0, 30.0]

// An upright or a diagonal, whose ends are cut level.
pub fn stem(from: (F64, F64), to: (F64, F64), weight: F64, start: End, finish: End) -> Stroke {
  (a, b) = (Point { x: from.0, y: from.1 }, Point { x: to.0, y: to.1 })
  level_weight = weight / (b - a).unit().y.abs()
  shape_ends(straight_steps(a, b, heading(0.0), level_weight), start, finish)
}

// A thin, level stroke, whose ends are cut upright.
pub fn arm(y: F64, from_x: F64, to_x: F64, start: End, finish: End) -> Stroke {
  steps = straight_steps(Point { x: from_x, y }, Point { x: to_x, y }, heading(90.0), thin)
  shape_ends(steps, start, finish)
}

pub fn knot(x: F64, y: F64, degrees: F64, weight: F64) -> Knot {
  Knot { at: Point { x, y }, heading: heading(degrees), weight }
}

pub fn curve(knots: [Knot], start: End = :flush, finish: End = :flush) -> Stroke {
  var steps = [bend_step(knots[0], knots[1], 0.0)].list()
  for i in 1..knots.size {
    for n in 1..=steps_in_a_bend {
      steps.push(bend_step(knots[i - 1], knots[i], F64(n) / F64(steps_in_a_bend)))
    }
  }

  if start == :beak { cut_upright(edit steps) }
  steps.reverse()
  if finish == :beak { cut_upright(edit steps) }
  steps.reverse()
  shape_ends(steps, start, finish)
}

// A small pit with four facets, for a dot.
pub fn pit(x: F64, y: F64, radius: F64) -> Stroke {
  floor = Point { x, y }
  (top, bottom) = (Point { x, y: y - radius }, Point { x, y: y + radius })
  Stroke {
    ribs: [
      Rib { near: top, floor, far: top },
      Rib { near: Point { x: x - radius, y }, floor, far: Point { x: x + radius, y } },
      Rib { near: bottom, floor, far: bottom },
    ],
  }
}

// The groove's edge, all the way round.
pub fn Stroke.outline(self) -> List<Point> {
  @ribs.map(rib => rib.near) + @ribs.reversed().map(rib => rib.far)
}

pub fn Stroke.placed(self, scale: F64, offset: Point) -> Stroke {
  Stroke {
    ribs: @ribs.map(rib => Rib {
      near: rib.near * scale + offset,
      floor: rib.floor * scale + offset,
      far: rib.far * scale + offset,
    }),
  }
}

fn straight_steps(from: Point, to: Point, across: Point, weight: F64) -> List<Step> {
  length = (to - from).length()
  first_half = end_distances.filter(distance => distance < length / 2.0)
  distances = first_half + first_half.reversed().map(distance => length - distance)
  distances.map(distance => Step { at: from.toward(to, distance / length), across, weight })
}

// A step along the Bézier curve between two knots, where t goes from 0 to 1.
fn bend_step(from: Knot, to: Knot, t: F64) -> Step {
  (pull_out, pull_in) = pulls(from, to)
  (b, c) = (from.at + from.heading * pull_out, to.at - to.heading * pull_in)
  (ab, bc, cd) = (from.at.toward(b, t), b.toward(c, t), c.toward(to.at, t))
  (abc, bcd) = (ab.toward(bc, t), bc.toward(cd, t))
  Step {
    at: abc.toward(bcd, t),
    across: (bcd - abc).unit().quarter_turn(),
    weight: from.weight + (to.weight - from.weight) * t * t * (3.0 - 2.0 * t),
  }
}

// How far each knot's heading holds. A simple bend is made part of an ellipse.
fn pulls(from: Knot, to: Knot) -> (F64, F64) {
  chord = to.at - from.at
  turn = from.heading.cross(to.heading)
  if turn.abs() > 0.2 {
    (to_corner, from_corner) = (chord.cross(to.heading) / turn, from.heading.cross(chord) / turn)
    fullness = 0.667 - 0.11 * (1.0 - from.heading.dot(to.heading))
    if min(to_corner, from_corner) > 0.0 { return (to_corner * fullness, from_corner * fullness) }
  }

  (chord.length() / 3.0, chord.length() / 3.0)
}

// Swings the first ribs upright, as they are at the tips of a C.
fn cut_upright(edit steps: [Step]) {
  tip = copy steps[0].at
  for edit step in steps {
    share = 1.0 - (step.at - tip).length() / flare_length
    if share <= 0.0 { return }
    upright = Point { x: 0.0, y: step.across.y.sign() }
    step.across = step.across.toward(upright, min(2.0 * share, 1.0)).unit()
  }
}

fn shape_ends(steps: [Step], start: End, finish: End) -> Stroke {
  along = distances_along(steps)
  length = along[along.size - 1]

  // The floor stops short of each end, and the chisel ramps up from there to the surface.
  first_deep = along.find_where(distance => distance >= start.ramp - 0.01) else 0
  last_deep = along.find_last_where(distance => length - distance >= finish.ramp - 0.01) else 0

  ribs = List.filled_by(steps.size, i => {
    (step, gone, left) = (steps[i], along[i], length - along[i])
    weight = step.weight * taper(start, gone) * taper(finish, left)
    near = weight + start.near_flare * flare(gone) + finish.near_flare * flare(left)
    far = weight + start.far_flare * flare(gone) + finish.far_flare * flare(left)
    Rib {
      near: step.at - step.across * near,
      floor: steps[min(max(i, first_deep), last_deep)].at,
      far: step.at + step.across * far,
    }
  })

  Stroke { ribs }
}

fn distances_along(steps: [Step]) -> List<F64> {
  var distances: List<F64> = [0.0]
  for i in 1..steps.size {
    distances.push(distances[i - 1] + (steps[i].at - steps[i - 1].at).length())
  }

  distances
}

// How much of a serif is left at this distance from the stroke's end.
fn flare(distance: F64) -> F64 {
  (1.0 - (distance - 1.0) / (flare_length - 1.0)).clamp(0.0, 1.0).powi(4)
}

fn taper(end: End, distance: F64) -> F64 {
  if end == :pointed { 1.0 - 0.9 * max(1.0 - distance / taper_length, 0.0).powi(2) } else { 1.0 }
}

// Ivy that climbs both ends of the slab, and creeps along its top.
import random
import ./frame { border, ground, slab_top }
import ./paths { polyline }
import ../lettering/point { Point }
import ../rules/stone { Stone }

const leaf_shape = "M0 0C-3 2-7 1-8-2L-4.5-5L-5-9L-2-8.5L0-14L2-8.5L5-9L4.5-5L8-2C7 1 3 2 0 0Z"
const leaf_spacing = 5.5

data Leaf { at: Point, degrees: Int, scale: F64, lightness: Int }

pub view Ivy(stone: Stone, progress: F64) {
  (width, top, rise) = (stone.width, slab_top(stone), F64(-stone.top_of(0)))

  <Vine
    length={250.0 + rise + min(F64(width) * 0.4, 260.0)}
    top={top}
    seed={3}
    progress={progress}
  />
  <g transform="translate({width}) scale(-1 1)">
    <Vine length={150.0 + 0.6 * rise} top={top} seed={8} progress={progress}/>
  </g>
}

view Vine(length: F64, top: Int, seed: Int, progress: F64) {
  live leaves = leaves_along(length, top, seed)
  grown = progress * F64(@leaves.size)
  count = grown.to_int_clamped(0, @leaves.size)

  if count < 2 { return }

  <path class="vine" d={polyline(@leaves[..count].map(leaf => leaf.at))}/>
  for i, leaf in @leaves[..count] key i {
    scale = leaf.scale * min(0.35 + (grown - F64(i)) / 12.0, 1.0)
    <path
      class="leaf"
      d={leaf_shape}
      fill="hsl(112 32% {leaf.lightness}%)"
      transform="translate({leaf.at.x} {leaf.at.y}) rotate({leaf.degrees}) scale({scale})"
    />
  }
}

fn leaves_along(length: F64, top: Int, seed: Int) -> List<Leaf> {
  var rng = random.new(seed)
  List.filled_by((length / leaf_spacing).to_int_clamped(), i => Leaf {
    at: point_along(F64(i) * leaf_spacing, top),
    degrees: rng.between(0, 359),
    scale: 0.85 + 0.65 * rng.float(),
    lightness: rng.between(20, 37),
  })
}

fn point_along(distance: F64, top: Int) -> Point {
  climb = F64(ground - top - 4)
  sway = 5.0 * (distance / 13.0).sin()
  if distance < climb {
    return Point { x: F64(2 - border) + sway, y: F64(ground) - distance }
  }

  Point { x: F64(2 - border) + distance - climb, y: F64(top + 4) + sway }
}

// What frost does: it cracks a corner of the slab, and lifts flakes from gaps that are too tight.
import random
import ./frame { border, slab_top }
import ./paths { polygon, polyline }
import ../lettering/point { Point, heading }
import ../rules/stone { Stone }

pub view Crack(stone: Stone, progress: F64) {
  live path = crack_path(stone)

  <path class="crack" d={@path} pathLength="1" stroke-dasharray="{progress} 2"/>
}

fn crack_path(stone: Stone) -> Text {
  (width, top) = (stone.width, slab_top(stone))
  var rng = random.new(2)
  from = Point { x: F64(width - min(width / 3, 90)), y: F64(top) }
  to = Point { x: F64(width + border), y: F64(top + 46) }
  corners = List.filled_by(25, i => {
    wander = if i == 0 { 0.0 } else { 6.0 * rng.float() }
    from.toward(to, F64(i) / 24.0) + Point { x: 0, y: wander }
  })

  polyline(corners)
}

// A scar in two steps, each with a shadow under its upper edge.
pub view Flake(middle: Point, radius: Point, seed: Int, progress: F64) {
  live outer = jagged(radius, seed)
  live inner = jagged(radius * 0.58, seed + 100)

  if progress == 0.0 { return }

  <g class="flake" transform="translate({middle.x} {middle.y}) scale({progress.sqrt()})">
    <path class="shadow" d={@outer}/>
    <path class="glint" d={@outer}/>
    <path class="scar" d={@outer}/>
    <path class="shadow" d={@inner}/>
    <path class="scar deeper" d={@inner}/>
  </g>
}

fn jagged(radius: Point, seed: Int) -> Text {
  var rng = random.new(seed)
  corners = List.filled_by(17, i => {
    offset = heading((F64(i) + 0.7 * rng.float()) * 360.0 / 17.0) * (0.5 + 0.5 * rng.float())
    Point { x: offset.x * radius.x, y: offset.y * radius.y }
  })

  polygon(corners)
}

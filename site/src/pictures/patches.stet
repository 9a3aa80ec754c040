// Draws the moss in a gap, from the very rows that its area is counted from.
import random
import ./paths { dots }
import ../lettering/point { Point }
import ../lettering/shape { Span }
import ../rules/moss { Gap }

const tile = 64.0

// Draw this once. It's the tufted texture that's laid over every patch.
pub view Tufts() {
  <pattern id="tufts" width={tile} height={tile} patternUnits="userSpaceOnUse">
    <path class="tuft deep" stroke-width="3.4" d={scatter(1, 150)}/>
    <path class="tuft bright" stroke-width="2.6" d={scatter(2, 190)}/>
    <path class="tuft deep" stroke-width="1.4" d={scatter(3, 330)}/>
    <path class="tuft bright" stroke-width="1.1" d={scatter(4, 420)}/>
  </pattern>
}

fn scatter(seed: Int, count: Int) -> Text {
  var rng = random.new(seed)
  dots(List.filled_by(count, _ => Point { x: rng.float() * tile, y: rng.float() * tile }))
}

// A crowded patch is dry and yellow, and a roomy one is lush and dark.
pub view Patch(gap: Gap, percent_over: Int) {
  live path = outline(gap.rows)
  lushness = F64(percent_over.clamp(-35, 35))

  <g class="patch" style.color="hsl({80.0 + 0.9 * lushness} 36% {48.0 - 0.25 * lushness}%)">
    <path class="fringe" d={@path}/>
    <path class="moss" d={@path}/>
    <path fill="url(#tufts)" d={@path}/>
  </g>
}

// Goes round each unbroken piece of the patch, in steps of whole rows.
pub fn outline(rows: [Span]) -> Text {
  var path = "", top = 0
  for piece in rows.chunks_by(span => span.left < span.right) {
    if piece[0].left < piece[0].right { path.add(piece_outline(piece, top)) }
    top += piece.size
  }

  path
}

fn piece_outline(rows: [Span], top: Int) -> Text {
  var path = "M{rows[0].left} {top}"
  for run in rows.chunks_by(span => span.right) { path.add("H{run[0].right}v{run.size}") }
  for run in reverse rows.chunks_by(span => span.left) { path.add("H{run[0].left}v-{run.size}") }
  path + "Z"
}

// Draws a letter as V-cut grooves, with each facet shaded by how it faces the light.
import ./paths { polygon }
import ../lettering/chisel { Stroke }
import ../lettering/point { Point }
import ../lettering/shape { Shape }
import ../rules/letter { Letter }

const toward_light = Point { x: -0.8, y: -0.6 }
const tone_count = 9

// All of a stroke's facets that have one tone, which goes from 0 in shadow to 100 in full light.
data Facets { tone: Int, path: Text }

pub view Carving(shape: Frozen<Shape>) {
  live layers = shape.strokes.flat_map(facets)

  for i, layer in @layers key i {
    <path class="facet" style.--tone="{layer.tone}%" d={layer.path}/>
  }
}

// The bright edges of the grooves. Draw them all before any letter, or they'd cross a shared
// stroke.
pub view Lips(letters: [Letter]) {
  for i, letter in letters key i {
    <g transform="translate({letter.x})"><Lip shape={letter.shape}/></g>
  }
}

view Lip(shape: Frozen<Shape>) {
  live outline = shape.strokes.map(stroke => polygon(stroke.outline())).join("")

  <path class="lip" d={@outline}/>
}

fn facets(stroke: Stroke) -> List<Facets> {
  ribs = stroke.ribs
  var by_tone = Map<Int, Text>()
  for end in [ribs[0], ribs[ribs.size - 1]] {
    add_facet(edit by_tone, (end.near, end.far), (end.floor, end.floor))
  }

  for i in 1..ribs.size {
    (a, b) = (ribs[i - 1], ribs[i])
    add_facet(edit by_tone, (a.near, b.near), (a.floor, b.floor))
    add_facet(edit by_tone, (a.far, b.far), (a.floor, b.floor))
  }

  by_tone.map((tone, path) => Facets { tone, path })
}

// A facet slopes from a piece of the groove's edge down to a piece of its floor.
fn add_facet(edit by_tone: Map<Int, Text>, edge: (Point, Point), floor: (Point, Point)) {
  if edge.0 == edge.1 { return }
  square_on = (edge.1 - edge.0).unit().quarter_turn()
  downhill = square_on * square_on.dot(floor.0 + floor.1 - edge.0 - edge.1).sign()
  light = (downhill.dot(toward_light) + 1.0) / 2.0
  step = (light * F64(tone_count - 1)).round().to_int_clamped()
  by_tone.get_or_insert(100 * step / (tone_count - 1), "")
    .add(polygon([edge.0, edge.1, floor.1, floor.0]))
}

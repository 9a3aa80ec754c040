// The hills and the cypresses behind the stone. They run far past the frame, to fill any window.
import random
import ./frame { ground }
import ./paths { polygon }
import ../lettering/point { Point }

const reach = 3200.0

// Each has its distance from the end of the stone, and its height.
const cypresses: List<(F64, F64)> = [(150, 215), (196, 160), (330, 120), (520, 190), (900, 150)]

pub view Landscape(width: Int) {
  <path class="hills far" d={ridge(52.0, 46.0, 1.3)}/>
  <path class="hills middle" d={ridge(104.0, 26.0, 4.1)}/>
  <path class="hills near" d={ridge(150.0, 12.0, 2.2)}/>
  for i, (distance, height) in cypresses key i {
    <path class="cypress" d={cypress(-distance, height, i)}/>
    <path class="cypress" d={cypress(F64(width) + distance * 1.25, height * 0.85, i + 9)}/>
  }
  <rect class="earth" x={-reach} y={ground - 4} width={2.0 * reach + F64(width)} height="400"/>
}

fn ridge(level: F64, height: F64, phase: F64) -> Text {
  crest = List.filled_by(281, i => {
    x = F64(i) * 30.0 - reach
    swell = 0.7 * (x / 210.0 + phase).sin() + 0.3 * (x / 83.0 + 2.0 * phase).sin()
    Point { x, y: level + height * swell }
  })

  polygon(crest + [Point { x: 8400.0 - reach, y: 200 }, Point { x: -reach, y: 200 }])
}

fn cypress(x: F64, height: F64, seed: Int) -> Text {
  var rng = random.new(seed)
  outline = List.filled_by(81, i => {
    (side, rise) = if i <= 40 { (-1.0, F64(i) / 40.0) } else { (1.0, F64(80 - i) / 40.0) }
    girth = height * 0.17 * (rise + 0.04).pow(0.4) * (1.0 - rise).pow(0.75)
    Point { x: x + side * girth * (0.88 + 0.24 * rng.float()), y: F64(ground) - rise * height }
  })

  polygon(outline)
}

// The grass along the foot of the stone, which is `height` units tall at most.
pub view Grass(width: Int, height: F64) {
  live blades = blades_of_grass(width)

  <rect class="earth" x="-900" y={ground - 1} width={width + 1800} height="30"/>
  <path class="grass" transform="translate(0 {ground}) scale(1 {height / 20.0})" d={@blades}/>
}

fn blades_of_grass(width: Int) -> Text {
  var rng = random.new(7), path = ""
  for x in -900..width + 900 by 3 {
    (lean, tall) = (rng.between(-6, 6), (4.0 + 16.0 * rng.float().powi(3)).round())
    path.add("M{x} 0q0 -{tall / 2.0} {lean} -{tall}Q{x + 3} -{tall / 2.0} {x + 4} 0Z")
  }

  path
}

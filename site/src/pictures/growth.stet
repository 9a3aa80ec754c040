// Things that spread over the stone a spot at a time: moss, lichen, and the pits that frost leaves.
import random { Rng }
import ./frame { border, ground, slab_bottom }
import ./paths { dots }
import ../lettering/point { Point, heading }
import ../rules/moss { Gap }
import ../rules/stone { Stone }

// `onset` is how far the spreading has got when this spot appears, from 0 to 1.
pub data Spot { at: Point, onset: F64 }

const wave_count = 12

// The spots that appear together are one path, whose dots swell as its pen gets wider.
pub view Spread(spots: [Spot], progress: F64, size: F64, ...g) {
  live waves = List.filled_by(wave_count, wave => {
    dots(spots.filter(spot => wave_of(spot) == wave).map(spot => spot.at))
  })

  <g stroke-linecap="round" ...>
    for wave, path in @waves key wave {
      growth = ((progress * F64(wave_count + 1) - F64(wave)) / 2.0).clamp(0.0, 1.0)
      if growth > 0.0 and not path.is_empty() { <path d={path} stroke-width={size * growth}/> }
    }
  </g>
}

fn wave_of(spot: Spot) -> Int {
  (spot.onset * F64(wave_count)).to_int_clamped(0, wave_count - 1)
}

// Moss climbs each gap from its foot.
pub fn filling(gaps: [Gap], stone: Stone) -> List<Spot> {
  var rng = random.new(11), spots = List<Spot>()
  for gap in gaps {
    corner = Point { x: 0, y: F64(stone.top_of(gap.line)) }
    for y in 2..gap.rows.size by 4 {
      for x in gap.rows[y].left + 2..gap.rows[y].right by 4 {
        at = jittered(Point { x: F64(x), y: F64(y) }, edit rng)
        onset = 0.6 * (1.0 - at.y / 100.0) + 0.4 * patchiness(at, edit rng)
        spots.push(Spot { at: corner + at, onset })
      }
    }
  }

  spots
}

// Moss along the damp foot of the slab.
pub fn rising_damp(width: Int) -> List<Spot> {
  var rng = random.new(12)
  List.filled_by(width, _ => {
    x = F64(rng.between(-border, width + border))
    reach = 11.0 + 8.0 * (x / 37.0).sin() + 6.0 * (x / 13.0).sin()
    onset = rng.float()
    Spot { at: Point { x, y: F64(slab_bottom + 3) - reach * onset * onset }, onset }
  })
}

// A ragged blot that spreads outward from its middle.
pub fn blot(middle: Point, radius: Point, density: F64, edit rng: Rng) -> List<Spot> {
  twist = 6.0 * rng.float()
  List.filled_by((radius.x * radius.y * density).to_int_clamped(0, 4000), _ => {
    (turn, out) = (360.0 * rng.float(), rng.float().pow(0.6))
    lobes = 0.8 + 0.2 * (3.0 * turn.to_radians() + twist).sin()
    offset = heading(turn) * out * lobes
    Spot { at: middle + Point { x: offset.x * radius.x, y: offset.y * radius.y }, onset: out }
  })
}

// Rosettes of lichen, above and below the lines of letters.
pub fn lichen(stone: Stone, seed: Int) -> List<Spot> {
  width = stone.width
  var rng = random.new(seed), spots = List<Spot>()
  for i in 0..4 * stone.line_count + width / 55 {
    y = if rng.chance(0.6) {
      stone.top_of(i % stone.line_count) + rng.between(-46, -16)
    } else {
      rng.between(116, ground - 18)
    }

    middle = Point { x: F64(rng.between(12 - border, width + border - 12)), y: F64(y) }
    (radius, delay) = (3.0 + 9.0 * rng.float().powi(2), 0.6 * rng.float())
    for spot in blot(middle, Point { x: radius * 1.15, y: radius }, 1.1, edit rng) {
      spots.push(Spot { ..spot, onset: delay + spot.onset * (1.0 - delay) })
    }
  }

  spots
}

fn jittered(point: Point, edit rng: Rng) -> Point {
  point + Point { x: rng.float() - 0.5, y: rng.float() - 0.5 } * 3.0
}

// From 0 to 1, in blotches.
fn patchiness(at: Point, edit rng: Rng) -> F64 {
  0.3 + 0.3 * (at.x / 7.0 + 2.0 * (at.y / 9.0).sin()).sin() + 0.4 * rng.float()
}

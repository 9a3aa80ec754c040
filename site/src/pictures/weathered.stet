// The finished inscription, as it stands in a given year.
import random
import ./carving { Carving }
import ./frame { Frame, border, slab_top }
import ./growth { Spot, Spread, blot, filling, lichen, rising_damp }
import ./ivy { Ivy }
import ./landscape { Grass }
import ./paths { polyline }
import ./slab
import ../lettering/point { Point }
import ../rules/letter { Letter }
import ../rules/moss { Survey }
import ../rules/stone { Stone }
import ../rules/weather { Change, Fate, gaps_with }

pub view Weathered(stone: Stone, letters: [Letter], survey: Survey, year: Int) {
  live view_box = Frame.around(stone).view_box()
  live pale_lichen = lichen(stone.width, 21)
  live gold_lichen = lichen(stone.width, 22)
  live moss = filling(survey.gaps) + rising_damp(stone.width)
  live overgrowth = damage(:overgrown, letters, survey)
  live pits = damage(:crumbled, letters, survey)

  <svg
    class="stains"
    viewBox={@view_box}
    aria-hidden="true"
    style.opacity={Change.staining.by(year)}
  >
    <Stains width={stone.width}/>
  </svg>
  <svg id="weathered" viewBox={@view_box} role="img" aria-label="The carved stone in year {year}">
    <path
      class="crack"
      d={crack(stone.width)}
      pathLength="1"
      stroke-dasharray="{Change.frost.by(year)} 2"
    />
    <Spread class="pale lichen" spots={@pale_lichen} progress={Change.lichen.by(year)} size={2.6}/>
    <Spread class="gold lichen" spots={@gold_lichen} progress={Change.lichen.by(year)} size={2.0}/>
    <Moss class="greening" spots={@moss} progress={Change.greening.by(year)}/>
    <CutLetters letters={letters} year={year}/>
    <g class="crumbling">
      <Spread class="pit-shadow" spots={@pits} progress={Change.frost.by(year)} size={7.0}/>
      <Spread class="pit" spots={@pits} progress={Change.frost.by(year)} size={6.5}/>
    </g>
    <Moss class="overgrowth" spots={@overgrowth} progress={Change.overgrowth.by(year)}/>
    <Ivy width={stone.width} progress={Change.ivy.by(year)}/>
    <Grass width={stone.width} height={17.0 + 24.0 * Change.wear.by(year)}/>
  </svg>
}

view CutLetters(letters: [Letter], year: Int) {
  <g
    class="letters"
    style.--faded="{100.0 * Change.fading.by(year)}%"
    style.--worn="{100.0 * Change.wear.by(year)}%"
  >
    for i, letter in letters key i {
      <g
        class="letter"
        transform="translate({letter.x})"
        style.animation-delay="{1100 * i / letters.size}ms"
      >
        <Carving shape={letter.shape}/>
      </g>
    }
  </g>
}

view Moss(spots: [Spot], progress: F64, ...g) {
  <g ...>
    <Spread stroke="#6f8c45" spots={spots} progress={progress} size={7.0}/>
    <Spread stroke="url(#tufts)" spots={spots} progress={progress} size={7.0}/>
  </g>
}

// Soot and rain, in streaks down the slab.
view Stains(width: Int) {
  <filter id="streaks" x="0" y="0" width="1" height="1" color-interpolation-filters="sRGB">
    <feTurbulence type="fractalNoise" baseFrequency="0.045 0.007" numOctaves="5" seed="9"/>
    <feColorMatrix values="0 0 0 0 0.2  0 0 0 0 0.21  0 0 0 0 0.17  1.1 0 0 0 -0.27"/>
    <feComposite in2="SourceGraphic" operator="in"/>
  </filter>
  <path filter="url(#streaks)" d={slab.silhouette(width)}/>
}

// A blot on each gap that has this fate. It's larger the further the gap is from the typical one.
fn damage(fate: Fate, letters: [Letter], survey: Survey) -> List<Spot> {
  var rng = random.new(5), spots = List<Spot>()
  for gap in gaps_with(fate, survey) {
    miss = F64(min(survey.percent_over(gap).abs(), 70))
    middle = Point { x: F64(gap.middle(letters)), y: F64(rng.between(35, 70)) }
    radius = if fate == :overgrown {
      Point { x: 40.0 + 0.6 * miss, y: 42.0 + 0.3 * miss }
    } else {
      Point { x: 16.0 + 0.3 * miss, y: 22.0 + 0.4 * miss }
    }

    spots.append(blot(middle, radius, 0.2, edit rng))
  }

  spots
}

// A crack across the slab's top right corner.
fn crack(width: Int) -> Text {
  var rng = random.new(2)
  from = Point { x: F64(width - min(width / 3, 90)), y: F64(slab_top) }
  to = Point { x: F64(width + border), y: -6.0 }
  polyline(List.filled_by(19, i => {
    wander = if i is 0 | 18 { 0.0 } else { 9.0 * rng.float() - 4.5 }
    from.toward(to, F64(i) / 18.0) + Point { x: 0, y: wander }
  }))
}

// The finished inscription, as it stands in a given year.
import random
import ./carving { Carving, Lips }
import ./frame { Frame, border, slab_top }
import ./frost { Crack, Flake }
import ./growth { Spot, Spread, blot, filling, lichen, rising_damp }
import ./ivy { Ivy }
import ./landscape { Grass }
import ./slab
import ../lettering/point { Point }
import ../rules/inscription { Inscription }
import ../rules/letter { Letter }
import ../rules/moss { Gap, Survey }
import ../rules/stone { Stone }
import ../rules/weather { Change, Fate, gaps_with }

pub view Weathered(stone: Stone, lines: [Inscription], survey: Survey, year: Int) {
  live view_box = Frame.around(stone).view_box()
  live pale_lichen = lichen(stone.width, 21)
  live gold_lichen = lichen(stone.width, 22)
  live moss = filling(survey.gaps) + rising_damp(stone.width)
  live overgrowth = spilled_moss(lines, survey)

  <svg
    class="stains"
    viewBox={@view_box}
    aria-hidden="true"
    style.opacity={Change.staining.by(year)}
  >
    <Stains width={stone.width}/>
  </svg>
  <svg id="weathered" viewBox={@view_box} role="img" aria-label="The carved stone in year {year}">
    <Crack width={stone.width} progress={Change.frost.by(year)}/>
    <Spread class="pale lichen" spots={@pale_lichen} progress={Change.lichen.by(year)} size={2.6}/>
    <Spread class="gold lichen" spots={@gold_lichen} progress={Change.lichen.by(year)} size={2.0}/>
    <Moss class="greening" spots={@moss} progress={Change.greening.by(year)}/>
    for n, line in lines key n {
      <g id="line-{n}"><CutLetters letters={line.letters} year={year}/></g>
    }
    <Flakes lines={lines} survey={survey} progress={Change.frost.by(year)}/>
    <Moss class="overgrowth" spots={@overgrowth} progress={Change.overgrowth.by(year)}/>
    <Ivy width={stone.width} progress={Change.ivy.by(year)}/>
    <Grass width={stone.width} height={17.0 + 24.0 * Change.wear.by(year)}/>
  </svg>
}

view CutLetters(letters: [Letter], year: Int) {
  <g class="edges" opacity={1.0 - 0.45 * Change.wear.by(year)}><Lips letters={letters}/></g>
  <g
    class="letters"
    style.--faded="{100.0 * Change.fading.by(year)}%"
    style.--worn="{100.0 * Change.wear.by(year)}%"
  >
    for i, letter in letters key i {
      <g
        class="letter"
        transform="translate({letter.x})"
        style.animation-delay="{1100 * i / letters.size}ms"
      >
        <Carving shape={letter.shape}/>
      </g>
    }
  </g>
}

view Moss(spots: [Spot], progress: F64, ...g) {
  <g ...>
    <Spread stroke="#6f8c45" spots={spots} progress={progress} size={7.0}/>
    <Spread stroke="url(#tufts)" spots={spots} progress={progress} size={7.0}/>
  </g>
}

// Soot and rain, in streaks down the slab.
view Stains(width: Int) {
  <filter id="streaks" x="0" y="0" width="1" height="1" color-interpolation-filters="sRGB">
    <feTurbulence type="fractalNoise" baseFrequency="0.05 0.016" numOctaves="5" seed="9"/>
    <feColorMatrix values="0 0 0 0 0.2  0 0 0 0 0.21  0 0 0 0 0.17  0.85 0 0 0 -0.15"/>
    <feComposite in2="SourceGraphic" operator="in"/>
  </filter>
  <path filter="url(#streaks)" d={slab.silhouette(width)}/>
}

// The damage to a gap is larger the further it is from the typical one.
fn severity(gap: Gap, survey: Survey) -> F64 { F64(min(survey.percent_over(gap).abs(), 70)) }

fn spilled_moss(lines: [Inscription], survey: Survey) -> List<Spot> {
  var rng = random.new(5), spots = List<Spot>()
  for gap in gaps_with(:overgrown, survey) {
    middle = Point { x: F64(gap.middle(lines[gap.line].letters)), y: F64(rng.between(45, 65)) }
    radius = Point { x: 42, y: 46 } + Point { x: 0.6, y: 0.3 } * severity(gap, survey)
    spots.append(blot(middle, radius, 0.2, edit rng))
  }

  spots
}

view Flakes(lines: [Inscription], survey: Survey, progress: F64) {
  for gap in gaps_with(:crumbled, survey) key (gap.line, gap.index) {
    middle = Point { x: F64(gap.middle(lines[gap.line].letters)), y: F64(36 + gap.index * 13 % 30) }
    radius = Point { x: 24, y: 30 } + Point { x: 0.25, y: 0.35 } * severity(gap, survey)
    <Flake middle={middle} radius={radius} seed={gap.index} progress={progress}/>
  }
}

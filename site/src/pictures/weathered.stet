// The finished inscription, as it stands in a given year.
import random
import ./carving { Carving, Lips }
import ./frame { Frame }
import ./frost { Crack, Flake }
import ./growth { Spot, Spread, blot, filling, lichen, rising_damp }
import ./ivy { Ivy }
import ./landscape { Grass }
import ./slab
import ../lettering/point { Point }
import ../rules/inscription { Inscription }
import ../rules/letter { Letter }
import ../rules/moss { Gap, Survey }
import ../rules/stone { Stone }
import ../rules/weather { Change, Fate, gaps_with }

pub view Weathered(stone: Stone, lines: [Inscription], survey: Survey, year: Int) {
  live view_box = Frame.around(stone).view_box()
  live pale_lichen = lichen(stone, 21)
  live gold_lichen = lichen(stone, 22)
  live moss = filling(survey.gaps, stone) + rising_damp(stone.width)
  live overgrowth = spilled_moss(stone, lines, survey)

  <svg
    class="stains"
    viewBox={@view_box}
    aria-hidden="true"
    style.opacity={Change.staining.by(year)}
  >
    <Stains stone={stone}/>
  </svg>
  <svg id="weathered" viewBox={@view_box} role="img" aria-label="The carved stone in year {year}">
    <Crack stone={stone} progress={Change.frost.by(year)}/>
    <Spread class="pale lichen" spots={@pale_lichen} progress={Change.lichen.by(year)} size={2.6}/>
    <Spread class="gold lichen" spots={@gold_lichen} progress={Change.lichen.by(year)} size={2.0}/>
    <Moss class="greening" spots={@moss} progress={Change.greening.by(year)}/>
    for n, line in lines key n {
      <g id="line-{n}" transform="translate(0 {stone.top_of(n)})">
        <CutLetters letters={line.letters} line={n} line_count={lines.size} year={year}/>
      </g>
    }
    <Flakes stone={stone} lines={lines} survey={survey} progress={Change.frost.by(year)}/>
    <Moss class="overgrowth" spots={@overgrowth} progress={Change.overgrowth.by(year)}/>
    <Ivy stone={stone} progress={Change.ivy.by(year)}/>
    <Grass width={stone.width} height={17.0 + 24.0 * Change.wear.by(year)}/>
  </svg>
}

view CutLetters(letters: [Letter], line: Int, line_count: Int, year: Int) {
  <g class="edges" opacity={1.0 - 0.45 * Change.wear.by(year)}><Lips letters={letters}/></g>
  <g
    class="letters"
    style.--faded="{100.0 * Change.fading.by(year)}%"
    style.--worn="{100.0 * Change.wear.by(year)}%"
  >
    for i, letter in letters key i {
      <g
        class="letter"
        transform="translate({letter.x})"
        style.animation-delay="{(1100 * line + 1100 * i / letters.size) / line_count}ms"
      >
        <Carving shape={letter.shape}/>
      </g>
    }
  </g>
}

view Moss(spots: [Spot], progress: F64, ...g) {
  <g ...>
    <Spread stroke="#6f8c45" spots={spots} progress={progress} size={7.0}/>
    <Spread stroke="url(#tufts)" spots={spots} progress={progress} size={7.0}/>
  </g>
}

// Soot and rain, in streaks down the slab.
view Stains(stone: Stone) {
  <filter id="streaks" x="0" y="0" width="1" height="1" color-interpolation-filters="sRGB">
    <feTurbulence type="fractalNoise" baseFrequency="0.05 0.016" numOctaves="5" seed="9"/>
    <feColorMatrix values="0 0 0 0 0.2  0 0 0 0 0.21  0 0 0 0 0.17  0.85 0 0 0 -0.15"/>
    <feComposite in2="SourceGraphic" operator="in"/>
  </filter>
  <path filter="url(#streaks)" d={slab.silhouette(stone)}/>
}

// The damage to a gap is larger the further it is from the typical one.
fn severity(gap: Gap, survey: Survey) -> F64 { F64(min(survey.percent_over(gap).abs(), 70)) }

// The middle of a gap, this far down from the top of its line.
fn point_in(gap: Gap, down: Int, stone: Stone, lines: [Inscription]) -> Point {
  Point { x: F64(gap.middle(lines[gap.line].letters)), y: F64(stone.top_of(gap.line) + down) }
}

fn spilled_moss(stone: Stone, lines: [Inscription], survey: Survey) -> List<Spot> {
  var rng = random.new(5), spots = List<Spot>()
  for gap in gaps_with(:overgrown, survey) {
    middle = point_in(gap, rng.between(45, 65), stone, lines)
    radius = Point { x: 42, y: 46 } + Point { x: 0.6, y: 0.3 } * severity(gap, survey)
    spots.append(blot(middle, radius, 0.2, edit rng))
  }

  spots
}

view Flakes(stone: Stone, lines: [Inscription], survey: Survey, progress: F64) {
  for gap in gaps_with(:crumbled, survey) key (gap.line, gap.index) {
    middle = point_in(gap, 36 + gap.index * 13 % 30, stone, lines)
    radius = Point { x: 24, y: 30 } + Point { x: 0.25, y: 0.35 } * severity(gap, survey)
    <Flake middle={middle} radius={radius} seed={gap.index} progress={progress}/>
  }
}

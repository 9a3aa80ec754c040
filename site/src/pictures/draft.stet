// The inscription while it's being set out: its guidelines, its moss and its letters.
import ./carving { Carving, Lips }
import ./flag { Flag }
import ./frame { Frame }
import ./gauges { Gauges }
import ./patches { Patch }
import ../lettering/shape { capital_height }
import ../rules/inscription { Inscription }
import ../rules/letter { Letter }
import ../rules/moss { Survey }
import ../rules/stone { Stone }

pub view Draft(stone: Stone, lines: [Inscription], survey: Survey) {
  picture = Frame.around(stone)
  margin_top = stone.top_of(0) - 26

  <svg
    id="draft"
    viewBox={picture.view_box()}
    role="img"
    aria-label="The inscription, with moss in its gaps"
  >
    <path class="guide margins" d="M0 {margin_top}V126M{stone.width} {margin_top}V126"/>
    for n, line in lines key n {
      <Gauges line={n} letters={line.letters} survey={survey} stone={stone}/>

      // The flag is drawn before its line, so that it never hides a letter.
      if survey.worst_gap() is some(worst) and worst.line == n {
        <Flag gap={worst} letters={line.letters} stone={stone}/>
      }
      <g id="line-{n}" transform="translate(0 {stone.top_of(n)})">
        <path class="guide" d="M-8 0H{stone.width + 8}M-8 {capital_height}H{stone.width + 8}"/>
        <g class="patches">
          for gap in survey.gaps key (gap.line, gap.index) {
            if gap.line == n {
              <Patch gap={gap} percent_over={survey.percent_over(gap)}/>
            }
          }
        </g>
        <Letters letters={line.letters} stone={stone}/>
      </g>
    }
  </svg>
}

view Letters(letters: [Letter], stone: Stone) {
  <Lips letters={letters}/>
  <g class="letters">
    for i, letter in letters key i {
      <g class="letter" class.off-stone={not stone.holds(letter)} transform="translate({letter.x})">
        if not letter.shape.spans_the_line() { <path class="seam" d="M0 -2V102"/> }
        <Carving shape={letter.shape}/>
      </g>
    }
  </g>
}

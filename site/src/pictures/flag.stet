// The flag that stands over the worst gap.
import ./frame { Frame, Layout }
import ../rules/letter { Letter }
import ../rules/moss { Gap }
import ../rules/stone { Stone }

const flag_length = 58

// How far over its line the flag's top is. Between two lines, it stays under the upper one's
// buttons.
table height_in(layout: Layout) -> Int {
  :single  => 104
  :stacked => 28
}

// `letters` are those of the gap's line.
pub view Flag(gap: Gap, letters: [Letter], stone: Stone) {
  (layout, pole) = (Layout.of(stone), gap.middle(letters))
  height = height_in(layout)
  is_blocked = layout == :stacked and letters.any(letter => is_in_the_way(letter, pole))
  is_at_the_end = Frame.around(stone).sides().right - pole <= flag_length
  side = if is_blocked or is_at_the_end { -1 } else { 1 }

  <g transform="translate({pole})">
    <g
      class="flag"
      class.stacked={layout == :stacked}
      transform="translate(0 {stone.top_of(gap.line)})"
    >
      <path class="pole" d="M0 {-height}V-6"/>
      <path d="M0 {-height}h{flag_length}l-8 10l8 10H0z" transform="scale({side} 1)"/>
      <path d="M-4.5 -11h9l-4.5 9z"/>
      <text x={25 * side} y={14 - height}>"worst"</text>
    </g>
  </g>
}

// Whether this is a tall I, whose head would stand before a low flag that flew to the right.
fn is_in_the_way(letter: Letter, pole: Int) -> Bool {
  letter.shape.form == :tall and pole < letter.x and letter.left() < pole + flag_length
}

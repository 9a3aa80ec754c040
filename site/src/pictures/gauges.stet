// Under each gap, a bar shows how far its moss is from the typical area. Over the worst is a flag.
import ./frame { ground, slab_top }
import ../rules/letter { Letter }
import ../rules/moss { Gap, Survey }

const level = ground + 42
const tallest_bar = 33.0

// A gap that's within this many percent of the typical area looks even.
const tolerance = 4

pub view Gauges(letters: [Letter], survey: Survey) {
  first = survey.gaps.first() else return
  last = survey.gaps.last() else return
  start = first.middle(letters) - 24

  <path class="level" d="M{start} {level}H{last.middle(letters) + 24}"/>
  <text class="caption" x={start - 6} y={level + 4}>"typical"</text>
  for i, gap in survey.gaps key gap.index {
    <g transform="translate({gap.middle(letters)})">
      <Gauge
        percent={survey.percent_over(gap)}
        is_worst={survey.worst == i}
        is_far_off={letters.size > 14}
      />
      if survey.worst == i { <Flag/> }
    </g>
  }
}

view Gauge(percent: Int, is_worst: Bool, is_far_off: Bool) {
  // Small misses are drawn to scale, and large ones are squeezed to fit.
  rise = (tallest_bar * (F64(percent) / tallest_bar).tanh()).round().to_int_clamped()

  <g
    class="gauge"
    class.even={percent.abs() <= tolerance}
    class.worst={is_worst}
    class.far-off={is_far_off}
  >
    <rect x="-9" y={level - max(rise, 0) - 1} width="18" height={rise.abs() + 2} rx="1"/>
    <text y={level + max(-rise, 0) + 18}>"{signed(percent)}%"</text>
  </g>
}

view Flag() {
  <g class="flag" transform="translate(0 {slab_top})">
    <path class="pole" d="M0 -46V52"/>
    <path d="M0 -46h58l-8 10l8 10h-58zM-4.5 47h9l-4.5 9z"/>
    <text x="7" y="-32">"worst"</text>
  </g>
}

fn signed(n: Int) -> Text {
  if n > 0 { "+{n}" } else if n < 0 { "−{-n}" } else { "0" }
}

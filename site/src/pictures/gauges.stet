// Under each gap, a bar shows how far its moss is from the typical area. Over the worst is a flag.
import ./frame { Frame, gauge_row_height, gauge_row_top, gutter }
import ./gauge_layout { Print, Reading, caption_box, level, place_figures, readings_of }
import ../rules/labels { Box }
import ../rules/letter { Letter }
import ../rules/moss { Survey }
import ../rules/stone { Stone }

// A gap that's within this many percent of the typical area looks even.
const tolerance = 4

const flag_length = 58

// How far over its line the flag's top is. Between two lines, it stays under the upper one's
// buttons.
const high_flag = 104
const low_flag = 28

const narrow_window = "(width < 44rem)"

var is_narrow = Window.matches_media(narrow_window)

task follow_window {
  loop {
    await Window.wait_for(["resize"])
    @is_narrow = Window.matches_media(narrow_window)
  }
}

pub view Gauges(line: Int, letters: [Letter], survey: Survey, stone: Stone) {
  (frame, is_stacked) = (Frame.around(stone), stone.line_count > 1)
  gaps = survey.gaps.filter(gap => gap.line == line)
  worst = gaps.find_where(gap => survey.is_worst(gap))
  readings = readings_of(gaps, letters, survey)

  if is_stacked {
    drop = gauge_row_top(line) + Print.stacked.headroom - level
    <g id="gauges-{line}" transform="translate(0 {drop})">
      <Band number={line + 1} frame={frame}/>
      <Row readings={readings} worst={worst} print={:stacked} frame={frame.within_gutters()}/>
    </g>
  } else {
    print: Print = if @is_narrow { :narrow } else if letters.size > 14 { :far_off } else { :near }
    <Row readings={readings} worst={worst} print={print} frame={frame}/>
  }
  if worst is some(i) {
    middle = readings[i].middle
    is_blocked = is_stacked and letters.any(letter => is_under_flag(letter, middle))
    <g transform="translate({middle})">
      <Flag
        foot={stone.top_of(line)}
        height={if is_stacked { low_flag } else { high_flag }}
        flies_left={is_blocked or frame.sides().right - middle <= flag_length}
      />
    </g>
  }
}

// Whether this is a tall I, whose head would stand before a low flag that flew to the right.
fn is_under_flag(letter: Letter, pole: Int) -> Bool {
  letter.shape.form == :tall and pole < letter.x and letter.left() < pole + flag_length
}

// The strip of earth that holds one line's gauges.
view Band(number: Int, frame: Frame) {
  <rect
    class="band"
    x={frame.left}
    y={level - Print.stacked.headroom + 1}
    width={frame.width}
    height={gauge_row_height - 3}
    rx="6"
  />
  for x in [frame.left + gutter / 2, frame.sides().right - gutter / 2] {
    <text class="row-name" x={x} y={level + 5}>"line {number}"</text>
  }
}

view Row(readings: [Reading], worst: Int?, print: Print, frame: Frame) {
  first = readings.first() else return
  last = readings.last() else return
  figures = place_figures(readings, worst, print, frame)

  <path class="level" d="M{first.middle - 24} {level}H{last.middle + 24}"/>
  if caption_box(readings, frame) is some(caption) {
    <text class="caption" class.stacked={print == :stacked} x={caption.middle} y={level + 4}>
      "typical"
    </text>
  }
  for i, reading in readings key i {
    <g transform="translate({reading.middle})">
      <Gauge reading={reading} figure={figures[i]} print={print} is_worst={worst == i}/>
    </g>
  }
}

view Gauge(reading: Reading, figure: Box?, print: Print, is_worst: Bool) {
  bar = reading.bar(print)

  <g class="gauge" class.even={reading.percent.abs() <= tolerance} class.worst={is_worst}>
    <rect x={-bar.half_width} y={bar.top} width={2 * bar.half_width} height={bar.height} rx="1"/>
    if figure is some(box) {
      <text x={box.middle - bar.middle} y={box.top + print.ascent} font-size={print.size}>
        {reading.text()}
      </text>
    }
  </g>
}

view Flag(foot: Int, height: Int, flies_left: Bool) {
  side = if flies_left { -1 } else { 1 }

  <g class="flag" class.stacked={height == low_flag} transform="translate(0 {foot})">
    <path class="pole" d="M0 {-height}V-6"/>
    <path d="M0 {-height}h{flag_length}l-8 10l8 10H0z" transform="scale({side} 1)"/>
    <path d="M-4.5 -11h9l-4.5 9z"/>
    <text x={25 * side} y={14 - height}>"worst"</text>
  </g>
}

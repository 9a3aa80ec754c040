// Under each gap, a bar shows how far its moss is from the typical area.
import ./frame { Frame, Layout, gauge_row_height, gauge_row_top }
import ./gauge_layout { Print, Reading, caption_box, level, place_figures, readings_of }
import ../rules/labels { Box }
import ../rules/letter { Letter }
import ../rules/moss { Survey }
import ../rules/stone { Stone }

// A gap that's within this many percent of the typical area looks even.
const tolerance = 4

const narrow_window = "(width < 44rem)"

var is_narrow = Window.matches_media(narrow_window)

task follow_window {
  loop {
    await Window.wait_for(["resize"])
    @is_narrow = Window.matches_media(narrow_window)
  }
}

pub view Gauges(line: Int, letters: [Letter], survey: Survey, stone: Stone) {
  frame = Frame.around(stone)
  gaps = survey.gaps.filter(gap => gap.line == line)
  worst = gaps.find_where(gap => survey.is_worst(gap))
  readings = readings_of(gaps, letters, survey)

  match Layout.of(stone) {
    :single => {
      print: Print = if @is_narrow { :narrow } else if letters.size > 14 { :far_off } else { :near }
      <Row readings={readings} worst={worst} print={print} frame={frame}/>
    }
    :stacked => <Band line={line} frame={frame}>
      <Row readings={readings} worst={worst} print={:stacked} frame={frame.within_gutters()}/>
    </Band>
  }
}

// The strip of earth that holds one line's row. Every row is laid out around the same level, and is
// then moved down to its own place.
view Band(line: Int, frame: Frame, children: view()) {
  top = level - Print.stacked.headroom
  inset = Layout.stacked.gutter / 2

  <g id="gauges-{line}" transform="translate(0 {gauge_row_top(line) - top})">
    <rect
      class="band"
      x={frame.left}
      y={top + 1}
      width={frame.width}
      height={gauge_row_height - 3}
      rx="6"
    />
    for x in [frame.left + inset, frame.sides().right - inset] {
      <text class="row-name" x={x} y={level + 5}>"line {line + 1}"</text>
    }
    children()
  </g>
}

view Row(readings: [Reading], worst: Int?, print: Print, frame: Frame) {
  first = readings.first() else return
  last = readings.last() else return
  figures = place_figures(readings, worst, print, frame)

  <path class="level" d="M{first.middle - 24} {level}H{last.middle + 24}"/>
  if caption_box(readings, frame) is some(caption) {
    <text class="caption" class.stacked={print == :stacked} x={caption.middle} y={level + 4}>
      "typical"
    </text>
  }
  for i, reading in readings key i {
    <g transform="translate({reading.middle})">
      <Gauge reading={reading} figure={figures[i]} print={print} is_worst={worst == i}/>
    </g>
  }
}

view Gauge(reading: Reading, figure: Box?, print: Print, is_worst: Bool) {
  bar = reading.bar(print)

  <g class="gauge" class.even={reading.percent.abs() <= tolerance} class.worst={is_worst}>
    <rect x={-bar.half_width} y={bar.top} width={2 * bar.half_width} height={bar.height} rx="1"/>
    if figure is some(box) {
      <text x={box.middle - bar.middle} y={box.top + print.ascent} font-size={print.size}>
        {reading.text()}
      </text>
    }
  </g>
}

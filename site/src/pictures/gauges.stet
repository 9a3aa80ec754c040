// Under each gap, a bar shows how far its moss is from the typical area. Over the worst is a flag.
import ./frame { Frame, slab_top }
import ./gauge_layout { Print, Reading, caption_box, level, place_figures, readings_of }
import ../rules/labels { Box }
import ../rules/letter { Letter }
import ../rules/moss { Survey }
import ../rules/stone { Stone }

// A gap that's within this many percent of the typical area looks even.
const tolerance = 4

const flag_length = 58

const narrow_window = "(width < 44rem)"

var is_narrow = Window.matches_media(narrow_window)

task follow_window {
  loop {
    await Window.wait_for(["resize"])
    @is_narrow = Window.matches_media(narrow_window)
  }
}

pub view Gauges(line: Int, letters: [Letter], survey: Survey, stone: Stone) {
  frame = Frame.around(stone)
  gaps = survey.gaps.filter(gap => gap.line == line)
  worst = gaps.find_where(gap => survey.is_worst(gap))
  readings = readings_of(gaps, letters, survey)
  first = readings.first() else return
  last = readings.last() else return
  print: Print = if @is_narrow { :narrow } else if letters.size > 14 { :far_off } else { :near }
  figures = place_figures(readings, worst, print, frame)

  <path class="level" d="M{first.middle - 24} {level}H{last.middle + 24}"/>
  if caption_box(readings, frame) is some(caption) {
    <text class="caption" x={caption.middle} y={level + 4}>"typical"</text>
  }
  for i, gap in gaps key gap.index {
    <g transform="translate({readings[i].middle})">
      <Gauge reading={readings[i]} figure={figures[i]} print={print} is_worst={worst == i}/>
      if worst == i { <Flag top={slab_top(stone)} room={frame.sides().right - readings[i].middle}/> }
    </g>
  }
}

view Gauge(reading: Reading, figure: Box?, print: Print, is_worst: Bool) {
  bar = reading.bar()

  <g class="gauge" class.even={reading.percent.abs() <= tolerance} class.worst={is_worst}>
    <rect x={-bar.half_width} y={bar.top} width={2 * bar.half_width} height={bar.height} rx="1"/>
    if figure is some(box) {
      <text x={box.middle - bar.middle} y={box.top + print.ascent} font-size={print.size}>
        {reading.text()}
      </text>
    }
  </g>
}

// It flies to the right, unless there's too little room on that side of its pole.
view Flag(top: Int, room: Int) {
  side = if room > flag_length { 1 } else { -1 }

  <g class="flag" transform="translate(0 {top})">
    <path class="pole" d="M0 -46V52"/>
    <path d="M0 -46h{flag_length}l-8 10l8 10H0zM-4.5 47h9l-4.5 9z" transform="scale({side} 1)"/>
    <text x={25 * side} y="-32">"worst"</text>
  </g>
}

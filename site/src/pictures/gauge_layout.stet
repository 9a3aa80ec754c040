// Where each gauge's bar and figure go.
import ./frame { Frame, gauge_row_height, ground }
import ../rules/evenness { is_gauge }
import ../rules/labels { Box, are_apart, choices_for, is_clear, is_like, lies_on_any, place_labels }
import ../rules/letter { Letter }
import ../rules/moss { Gap, Survey }

pub const level = ground + 42
const bar_half_width = 9

// A figure's baseline is this far under its bar, unless that place is taken.
const usual_drop = 17

// A figure may go this far sideways, which leaves even the shortest in line with its bar.
const leeway = 18

// The heights that a crowded figure tries are this far apart.
const step = 4

// Where the whole picture is small, its numbers have to be larger, and where several rows are
// stacked, their bars have to be shorter. A figure's box starts no further than `headroom` over the
// level, so that its digits are against the earth, and in their own row.
pub table Print | size: F64 | ascent: Int | height: Int | tallest_bar: Int | headroom: Int {
  near          | 12.5      | 12          | 16          | 33               | 47
  far_off       | 16.0      | 15          | 20          | 33               | 47
  narrow        | 18.0      | 17          | 22          | 33               | 47
  stacked       | 17.0      | 16          | 21          | 21               | 25
}

pub data Reading { middle: Int, percent: Int }

pub fn readings_of(gaps: [Gap], letters: [Letter], survey: Survey) -> List<Reading> {
  claim result.size == gaps.size
  claim every i, gap in gaps {
    is_gauge(result[i].percent, gap.area, survey.twice_typical())
  }

  gaps.map(gap => Reading { middle: gap.middle(letters), percent: survey.percent_over(gap) })
}

pub fn Reading.text(self) -> Text {
  if @percent > 0 { "+{@percent}%" } else if @percent < 0 { "−{-@percent}%" } else { "0%" }
}

pub fn Reading.bar(self, print: Print) -> Box {
  claim level - print.tallest_bar - 1 <= result.top < level
  claim result.middle == @middle
    and level + 1 <= result.top + result.height <= level + print.tallest_bar + 1

  // Small misses are drawn to scale, and large ones are squeezed to fit.
  tallest = F64(print.tallest_bar)
  rise = (tallest * (F64(@percent) / tallest).tanh()).round()
    .to_int_clamped(-print.tallest_bar, print.tallest_bar)
  Box {
    middle: @middle,
    half_width: bar_half_width,
    top: level - max(rise, 0) - 1,
    height: rise.abs() + 2,
  }
}

// The word "typical" goes before the bars, or else after them, if the picture has room.
pub fn caption_box(readings: [Reading], frame: Frame) -> Box? {
  claim if result is some(box) { frame.shows(box.middle, box.half_width) }

  (middles, sides) = (readings.map(reading => reading.middle), frame.sides())
  for middle in [(try middles.min()) - 54, (try middles.max()) + 54] {
    if sides.left + 24 <= middle <= sides.right - 24 {
      return Box { middle, half_width: 24, top: level - 9, height: 17 }
    }
  }

  none
}

// A figure stays under its bar or over it. This is none for one that has no room.
pub fn place_figures(readings: [Reading], worst: Int?, print: Print, frame: Frame) -> List<Box?> {
  // No figure lies on another.
  claim every j, later in result {
    every i in 0..j {
      if result[i] is some(a) and later is some(b) { not a.overlaps(b) }
    }
  }

  // Nor does one lie on a bar.
  claim every figure in result {
    if figure is some(box) {
      every reading in readings { not box.overlaps(reading.bar(print)) }
    }
  }

  // Nor on the word "typical".
  claim every figure in result {
    if figure is some(box) and caption_box(readings, frame) is some(caption) {
      not box.overlaps(caption)
    }
  }

  // Where rows are stacked, no figure or bar reaches into another line's.
  claim if print == :stacked {
    (every reading in readings { is_in_its_row(reading.bar(print)) }) and every figure in result {
      if figure is some(box) { is_in_its_row(box) }
    }
  }

  // The flagged pair's figure is never left out.
  claim result.size == readings.size
  claim if worst is some(i) and not readings.is_empty() { result[i] is not none }

  // Each figure is in one of its places, and one is left out only if they're all taken.
  claim every i, figure in result {
    if figure is some(box) {
      is_place_for(i, box, readings, worst, print, frame)
    } else {
      every box: Box {
        if is_place_for(i, box, readings, worst, print, frame) {
          is_taken(box, readings, print, frame, result)
        }
      }
    }
  }

  if readings.is_empty() { return [] }
  homes = readings.map(reading => home_of(reading, print))
  choices = List.filled_by(homes.size, i => places_for(i, readings, homes, worst, print, frame))
  place_labels(choices, obstacles: obstacles_for(readings, print, frame), favored: worst)
}

spec fn is_in_its_row(box: Box) -> Bool {
  top = level - Print.stacked.headroom
  top <= box.top and box.top + box.height <= top + gauge_row_height
}

fn obstacles_for(readings: [Reading], print: Print, frame: Frame) -> List<Box> {
  claim every box: Box {
    is_clear(box, result) == is_off_the_bars(box, readings, print, frame)
  }

  bars = readings.map(reading => reading.bar(print))
  if caption_box(readings, frame) is some(caption) { bars + [caption] } else { bars }
}

fn places_for(
  index: Int,
  readings: [Reading],
  homes: [Box],
  worst: Int?,
  print: Print,
  frame: Frame,
) -> List<Box> {
  proved require homes.size == readings.size and every i, reading in readings {
    home_of(reading, print) returns _
      and homes[i] == home_of(reading, print)
      and homes[i].middle == reading.middle
  }

  claim every box: Box {
    result.has(box) == is_place_for(index, box, readings, worst, print, frame)
  }

  claim if print == :stacked {
    every box in result { is_in_its_row(box) }
  }

  claim if worst == index {
    any box in result { box.top > level + print.tallest_bar }
  }

  tops = other_tops(readings[index].bar(print), print)
  choices_for(index, homes, tops, leeway, frame.sides(), must_show: worst == index)
}

// A figure keeps its size, and stays in the picture and by its own bar. The flagged one may instead
// be as near to its bar as an end of the picture lets it.
spec fn is_place_for(
  i: Int,
  box: Box,
  readings: [Reading],
  worst: Int?,
  print: Print,
  frame: Frame,
) -> Bool {
  require 0 <= i < readings.size

  own = readings[i]
  is_like(box, home_of(own, print), other_tops(own.bar(print), print))
    and frame.shows(box.middle, box.half_width)
    and (is_by_own_bar(box.middle, own, readings)
      or (worst == i and box.middle == frame.nearest_shown(own.middle, box.half_width)))
}

spec fn is_by_own_bar(x: Int, own: Reading, readings: [Reading]) -> Bool {
  off = (x - own.middle).abs()
  off <= 18 and every other in readings { off <= (x - other.middle).abs() }
}

spec fn is_taken(
  box: Box,
  readings: [Reading],
  print: Print,
  frame: Frame,
  figures: [Box?],
) -> Bool {
  lies_on_any(box, figures) or not is_off_the_bars(box, readings, print, frame)
}

spec fn is_off_the_bars(box: Box, readings: [Reading], print: Print, frame: Frame) -> Bool {
  (if caption_box(readings, frame) is some(caption) { are_apart(box, caption) })
    and every reading in readings { are_apart(box, reading.bar(print)) }
}

fn home_of(reading: Reading, print: Print) -> Box {
  claim result.middle == reading.middle and result.height == print.height
  claim result.top == top_under(reading.bar(print).top + reading.bar(print).height, print)

  bar = reading.bar(print)

  // The widths are Arial's, in ems, and leave a space between two figures.
  ems = 0.35 + reading.text().chars.list().sum(c => if c == '%' { 0.89 } else { 0.57 })
  Box {
    middle: bar.middle,
    half_width: (print.size * ems / 2.0).ceil().to_int_clamped(),
    top: top_under(bar.top + bar.height, print),
    height: print.height,
  }
}

fn top_under(bar_foot: Int, print: Print) -> Int { bar_foot + usual_drop - print.ascent }

// The nearest to the bar come first. The lowest is under every bar, so the flagged pair's figure,
// which chooses first, always has a place.
fn other_tops(bar: Box, print: Print) -> List<Int> {
  spec clear_of_bars = top_under(level + print.tallest_bar + 1, print)
  claim if level + 1 <= bar.top + bar.height < level + print.tallest_bar + 1 {
    result.has(clear_of_bars)
  }

  claim every top in result { top <= clear_of_bars or top <= bar.top - print.height }
  claim if level + 1 <= bar.top + bar.height {
    every top in result { top >= level - print.headroom }
  }

  (under, over) = (top_under(bar.top + bar.height, print), bar.top - print.height)
  lowest = top_under(level + print.tallest_bar + 1, print)
  var tops = List<Int>()
  for distance in 0..print.tallest_bar + step by step {
    if over - distance >= level - print.headroom { tops.push(over - distance) }
    if under + distance < lowest { tops.push(min(under + distance + step, lowest)) }
  }

  tops
}

import ../fixtures { commission_for }
import ../rules/commission { order_book }
import ../rules/moves { apply }

const roomy = Frame { left: -200, width: 1000, top: -108, height: 392 }

fn reading(middle: Int, percent: Int) -> Reading { Reading { middle, percent } }

fn placed(readings: [Reading], worst: Int? = none) -> List<Box?> {
  place_figures(readings, worst, :narrow, roomy)
}

fn baseline(figure: Box?) -> Int? { figure.map(box => box.top + Print.narrow.ascent) }

test "a figure that has room stands straight under its bar" {
  figures = placed([reading(0, 38), reading(60, -36), reading(120, 0)])
  expect figures.map(figure => figure?.middle) == [0, 60, 120]
  expect figures.map(baseline) == [level + 18, level + 26 + 18, level + 18]
}

test "two figures that meet each give way by half, or else one goes over its bar" {
  expect placed([reading(0, -21), reading(40, -21)]).map(figure => figure?.middle) == [-7, 47]
  close = placed([reading(0, -21), reading(12, -21)])
  expect close.map(figure => figure?.middle) == [0, 12]
  expect close.map(baseline) == [level + 19 + 18, level - 6]
}

// This bar runs from 1 over the level to 20 under it, and its figure is 22 high.
test "a figure tries every fourth height, from the earth's edge to under the longest bar" {
  tops = other_tops(reading(0, -21).bar(:narrow), :narrow).map(top => top - level)
  expect tops.sorted() == [-47, -43, -39, -35, -31, -27, -23, 24, 28, 32, 34]
}

test "every figure shows for ordinary words, even with their letters pushed right together" {
  job = commission_for(
    each(order_book + ["Philip Smith", "In loving memory", "I".repeat(24), "ADLNTCBJ"])
  )
  line = each(job.first_draft, job.masters)[0]
  pushed = apply(line, :slide(line.letters.size - 1, each(0, -9000)), job.stone)
  (letters, survey) = (pushed.letters, Survey.of([pushed]))
  figures = place_figures(
    readings_of(survey.gaps, letters, survey),
    survey.worst,
    each(Print.all),
    Frame.around(job.stone),
  )
  expect figures.all(figure => figure is not none)
}

type Step = Int where -8 <= it <= 70
type Miss = Int where -100 <= it <= 1200
type Gauges = List<(Step, Miss)> where 1 <= it.size <= 23

test "however the bars crowd, the flagged figure shows, and each is in line with its own bar" (
  gauges: Gauges,
  flagged: u8,
  print: Print,
) {
  var readings = List<Reading>(), x = 0
  for (distance, percent) in gauges {
    x += distance
    readings.push(reading(x, percent))
  }

  worst = Int(flagged) % readings.size
  figures =
    place_figures(readings, worst, print, Frame { left: -300, width: 2300, top: -108, height: 392 })
  expect figures[worst] is not none
  for i, figure in figures {
    box = figure else continue
    off = (box.middle - readings[i].middle).abs()
    expect off < box.half_width + bar_half_width
    expect readings.all(other => (box.middle - other.middle).abs() >= off)
  }
}

test "a figure at either end is kept inside the picture" {
  figures = placed([reading(-185, -85), reading(785, -85)])
  expect figures.map(figure => figure?.middle) == [-200 + 27, 800 - 27]
}

test "the end of the picture pushes no figure under another's bar, but the flagged one still shows" {
  readings = [reading(773, -60), reading(783, -70)]
  expect placed(readings, worst: 0).map(figure => figure?.middle) == [773, none]
  expect placed(readings, worst: 1).all(figure => figure is not none)
}

test "the word \"typical\" goes before the bars, or after them, and is left out if neither fits" {
  expect caption_box([reading(-122, 0), reading(722, 0)], roomy)?.middle == -176
  expect caption_box([reading(-123, 0), reading(722, 0)], roomy)?.middle == 776
  expect caption_box([reading(-123, 0), reading(723, 0)], roomy) is none
}

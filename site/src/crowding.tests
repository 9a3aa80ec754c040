import random { Rng }
import test_tabs { BoundingBox, BrowserTab, css, open_tab }
import ./fixtures { after_trying, commission_for }
import ./helpers {
  drag_letter, is_inside, middles, open_draft, overlapping, pull_to, reading, take_hold,
}
import ./pictures/frame { Frame }
import ./rules/commission { Commission }
import ./rules/inscription { Inscription }
import ./rules/moss { Survey }
import ./rules/moves { Move, can_join }
import ./rules/pushing { group_of }

with test_tabs

fn open_typed(phrase: Str, width: Int) -> BrowserTab {
  tab = open_tab("/")
  tab.resize(width, 800)
  tab.type("Your own phrase", phrase)
  tab.click("Set it out")
  tab
}

test "on a phone, the figures on each side of an I are apart" {
  figures = open_typed("Philip Smith", 390).bounding_boxes(css(".gauge text"))
  expect figures.size == 11 and overlapping(figures) == []
}

test "on a phone, the edge of a join button makes its own join" {
  tab = open_typed("Philip Smith", 390)
  expect overlapping(tab.bounding_boxes(css(".join"))) == []
  button = tab.bounding_box("Join H and I")
  tab.point_at("Join H and I", button.width - 1.0, button.height / 2.0)
  tab.pointer_down()
  tab.pointer_up()
  expect tab.is_visible("Part H and I")
}

test "on a laptop, the figures on each side of a word point are apart" {
  figures = open_typed("In loving memory", 1280).bounding_boxes(css(".gauge text"))
  expect figures.size == 15 and overlapping(figures) == []
}

test "letters that are pushed right together keep their figures and buttons apart" {
  tab = open_typed("PHILIP", 390)
  drag_letter(tab, 5, -300)
  expect middles(tab) == [-19, 53, 117, 166, 214, 264]
  expect overlapping(tab.bounding_boxes(css(".gauge text"))) == []
  expect tab.count(css(".gauge text")) == 5 and tab.is_visible(css(".gauge.worst text"))
  expect overlapping(tab.bounding_boxes(css(".join"))) == []
}

test "on a phone, the word by the gauges isn't cut off when a phrase begins with an I" {
  tab = open_typed("In loving memory", 390)
  expect is_inside(tab.bounding_box(css(".caption")), tab.bounding_box(css(".board")))
}

test "on a phone, the flag on a narrow last gap isn't cut off" {
  tab = open_typed("Hawaii", 390)
  drag_letter(tab, 4, 45)
  expect reading(tab, "worst")[0] == "“II” is too tight"
  expect is_inside(tab.bounding_box(css(".flag")), tab.bounding_box(css(".board")))
}

test "a period that's pushed under a word point can still be dragged" {
  tab = open_typed("St. Mary", 1280)
  drag_letter(tab, 3, -90)
  before = middles(tab)
  expect before[3] - before[2] == 8
  pull_to(tab, take_hold(tab, 2, y: 93) + 5, y: 93)
  tab.pointer_up()
  expect middles(tab)[2..4] == [before[2] + 5, before[3] + 5]
}

// A line of the first draft, after each move that the rules allow.
fn draft_after(job: Commission, moves: [Move], line: Int = 0) -> Inscription {
  after_trying(job.first_draft[line], moves, stone: job.stone)
}

fn boxes_of(tab: BrowserTab, selector: Str) -> List<BoundingBox> {
  if tab.count(css(selector)) == 0 { [] } else { tab.bounding_boxes(css(selector)) }
}

fn middle_of(box: BoundingBox) -> F64 { box.x + box.width / 2.0 }

fn check_nothing_is_cut_off(tab: BrowserTab) {
  board = tab.bounding_box(css(".board"))
  expect boxes_of(tab, "#draft :is(text, rect, .flag)").all(box => is_inside(box, board))
  for caption in boxes_of(tab, ".caption, .row-name") {
    expect not boxes_of(tab, ".gauge :is(text, rect)").any(box => box.overlaps(caption))
  }
}

fn check_figures(tab: BrowserTab, job: Commission, lines: [Inscription], width: Int) {
  (board, survey) = (tab.bounding_box(css(".board")), Survey.of(lines))
  scale = board.width / F64(Frame.around(job.stone).width)
  (bars, figures) = (boxes_of(tab, ".gauge rect"), boxes_of(tab, ".gauge text"))
  expect bars.size == survey.gaps.size
  expect tab.count(css(".gauge.worst text")) == tab.count(css(".flag"))
  expect overlapping(figures) == []
  check_nothing_is_cut_off(tab)
  if lines.size > 1 {
    for n in 0..lines.size { check_row(tab, "#gauges-{n}", 17.0 * scale) }
  } else {
    size = if width < 704 { 18.0 } else if lines[0].letters.size > 14 { 16.0 } else { 12.5 }
    check_row(tab, "#draft", size * scale)
  }
}

fn check_row(tab: BrowserTab, row: Str, font_size: F64) {
  (room, bars) = (tab.bounding_box(css(row)), boxes_of(tab, "{row} .gauge rect"))

  // The figures are in the same order as their bars.
  own_bars = boxes_of(tab, "{row} .gauge:has(text) rect")
  for i, figure in boxes_of(tab, "{row} .gauge text") {
    expect is_inside(figure, room) and figure.height >= font_size

    // The browser rounds the blank space over the digits to a whole pixel.
    unrounded = BoundingBox { ..figure, y: figure.y + 0.5, height: figure.height - 0.5 }
    expect not bars.any(bar => bar.overlaps(unrounded))
    off = (middle_of(figure) - middle_of(own_bars[i])).abs()
    expect off < (figure.width + own_bars[i].width) / 2.0
    expect bars.all(bar => (middle_of(figure) - middle_of(bar)).abs() >= off - 0.5)
  }
}

fn check_buttons(tab: BrowserTab, line: Inscription, n: Int = 0) {
  (board, letters) = (tab.bounding_box(css(".board")), line.letters)
  (buttons, handles) = (boxes_of(tab, "[id^=join-{n}-]"), boxes_of(tab, "[id^=letter-{n}-]"))
  pairs =
    List.filled_by(letters.size, i => i).filter(i => letters[i].is_joined or can_join(letters, i))
  expect buttons.size == pairs.size
  expect overlapping(buttons) == []
  for i, button in buttons {
    expect is_inside(button, board) and button.width > 27.1 and button.height > 27.1
    expect not handles.any(handle => handle.overlaps(button))
    (earlier, later) = (handles[pairs[i] - 1], handles[pairs[i]])
    expect earlier.x <= middle_of(button) <= later.x + later.width
  }
}

fn random_moves(size: Int, edit rng: Rng) -> List<Move> {
  List.filled_by(size, _ => {
    index = rng.below(size)
    match rng.below(4) {
      0 => Move.join(index)
      1 => Move.reshape(index, :low)
      else => Move.slide(index, rng.between(-400, 400))
    }
  })
}

test "in any window, however the letters stand, each figure and button is clear and by its pair" {
  set_time_limit(120s)
  seed = each(0..18)
  var rng = random.new(seed)
  marks = ["HIIMNT", "HIIL.,' ", "CLTOAIHEN "][seed % 3].chars.list()
  phrase = List.filled_by(rng.between(3, 23), _ => "{marks[rng.below(marks.size)]}").join("")
  job = commission_for("H{phrase}")
  size = job.first_draft[0].letters.size
  moves = random_moves(size, edit rng)
  (line, width) = (draft_after(job, moves), [390, 480, 703, 704, 1280, 1920][seed / 3])
  tab = open_draft(job, [line], width: width)
  check_figures(tab, job, [line], width)
  check_buttons(tab, line)
}

test "nothing is cut off when the worst gap is pushed to an end of the picture" {
  set_time_limit(120s)
  (pair, is_first) = (each("I.", "'."), each(true, false))
  job = commission_for(if is_first { "{pair}HHHHHH" } else { "HHHHHH{pair}" })
  line = draft_after(job, [if is_first { Move.slide(7, -9000) } else { Move.slide(0, 9000) }])
  expect Survey.of([line]).worst == if is_first { 0 } else { 6 }
  check_nothing_is_cut_off(open_draft(job, [line], width: 390))
}

test "a long chain of joins keeps every button, as the window narrows" {
  job = commission_for("IHI".repeat(8))
  line = draft_after(job, List.filled_by(24, i => Move.join(i)) + [Move.slide(23, -9000)])
  tab = open_draft(job, [line], width: 1920)
  for width in [1920, 800, 390] {
    tab.resize(width, 800)
    expect tab.count(css(".join.joined")) == 16
    check_figures(tab, job, [line], width)
    check_buttons(tab, line)
  }
}

test "however the letters are nested, a press on any groove takes its letter, or one that's joined" {
  set_time_limit(120s)
  seed = each(0..6)
  var rng = random.new(seed)
  marks = ["'.,:- I", "AVTLYPJQ", "CLTOIHN.' "][seed % 3].chars.list()
  job = commission_for("T" + List.filled_by(9, _ => "{marks[rng.below(marks.size)]}").join(""))
  size = job.first_draft[0].letters.size
  moves = List.filled_by(size, _ => {
    index = rng.below(size)
    [Move.join(index), Move.reshape(index, :high), Move.reshape(index, :low)][rng.below(3)]
  })

  line = draft_after(job, moves + [Move.slide(size - 1, -9000)])
  tab = open_draft(job, [line], width: 1280)
  for index, letter in line.letters {
    group = group_of(line.letters, index)
    for stroke in letter.shape.strokes {
      groove = stroke.ribs[rng.between(1, stroke.ribs.size - 2)].floor
      x = letter.x + groove.x.round().to_int_clamped()
      pull_to(tab, x, y: groove.y.round().to_int_clamped())
      tab.pointer_down()
      tab.pointer_up()
      id = tab.attribute(css(".handle[aria-pressed=true]"), "id") else ""
      expect id.strip_prefix("letter-0-")?.to_int() is some(chosen)
        and group.first <= chosen < group.end
    }
  }
}

// Each gauge is in its line's band, each button just under its line and the flag just over its own.
fn check_lines(tab: BrowserTab, job: Commission, lines: [Inscription], width: Int) {
  check_figures(tab, job, lines, width)
  (survey, bands) = (Survey.of(lines), boxes_of(tab, ".band"))
  drawn = List.filled_by(lines.size, n => tab.bounding_box(css("#line-{n} .letters")))
  expect overlapping(boxes_of(tab, ".join, .flag")) == [] and overlapping(bands + drawn) == []
  for n, line in lines {
    check_buttons(tab, line, n: n)
    expect tab.texts(css("#gauges-{n} .row-name")) == List.filled(2, "line {n + 1}")
    expect tab.count(css("#gauges-{n} .gauge")) == survey.gaps.count(gap => gap.line == n)
    expect boxes_of(tab, "#gauges-{n} :is(text, .gauge rect)").all(box => is_inside(box, bands[n]))
    for button in boxes_of(tab, "[id^=join-{n}-]") {
      expect button.y > drawn[n].y
        and drawn[n + 1..].all(next => button.y + button.height <= next.y)
    }
  }

  if survey.worst_gap() is some(gap) {
    (flag, own) = (tab.bounding_box(css(".flag")), drawn[gap.line])
    expect flag.y < own.y + own.height
    expect drawn[..gap.line].all(above => above.y + above.height <= flag.y)
  }
}

test "on a stone of several lines, nothing lies on another line's letters, figures or buttons" {
  set_time_limit(120s)
  seed = each(0..6)
  var rng = random.new(seed)
  marks = ["HIIMNTQ", "HIIL.,' ", "CJTQAIHEN "][seed % 3].chars.list()
  words = List.filled_by(2 + seed % 2, _ => {
    "H" + List.filled_by(rng.between(1, 14), _ => "{marks[rng.below(marks.size)]}").join("")
  })

  job = commission_for(words.join("/"))
  lines = List.filled_by(words.size, n => {
    draft_after(job, random_moves(job.first_draft[n].letters.size, edit rng), line: n)
  })

  width = [390, 390, 390, 704, 1280, 1920][seed]
  check_lines(open_draft(job, lines, width: width), job, lines, width)
}

test "long chains of joins over one another keep each line's buttons and flag off the others" {
  set_time_limit(120s)
  job = commission_for("{"IHI".repeat(8)} / {"IHI".repeat(7)}QA / {"IHI".repeat(8)}")
  moves = List.filled_by(23, i => Move.join(i + 1)) + [Move.slide(22, -9000)]
  lines = List.filled_by(3, n => draft_after(job, moves, line: n))
  expect Survey.of(lines).worst_gap()?.line == 1
  tab = open_draft(job, lines, width: 1280)
  for width in [1280, 390] {
    tab.resize(width, 800)
    expect tab.count(css(".join.joined")) == 46
    check_lines(tab, job, lines, width)
  }
}

// What the page tests share: ways to open a draft, to read the page back and to play.
import json
import test_tabs { BoundingBox, BrowserTab, css, open_blank_tab, role }
import ./fixtures { commission_for }
import ./rules/commission { Commission }
import ./rules/inscription { Inscription }
import ./rules/tracing { trace_of }

// Opens a stone with these lines as its saved draft, and nothing else in the ledger.
pub fn open_draft(job: Commission, lines: [Inscription], width: Int? = none) -> BrowserTab {
  tab = open_blank_tab()
  if width is some(pixels) { tab.resize(pixels, 800) }
  tab.store(:local, "ledger", "\{\"drafts\":\{\"{job.title}\":{json.encode(trace_of(lines))}}}")
  tab.visit("/?phrase={job.title}")
  for n, line in lines {
    expect middles(tab, line: n) == line.letters.map(letter => letter.x)
  }

  tab
}

// Opens a stone as the master sets it.
pub fn open_masters(typed: Str) -> BrowserTab {
  job = commission_for(typed)
  open_draft(job, job.masters)
}

fn number_in(text: Str) -> Int { text.to_int() else panic("{text} isn't a number") }

fn attribute_of(tab: BrowserTab, selector: Str, name: Str) -> Text {
  tab.attribute(css(selector), name) else panic("{selector} has no {name}")
}

// How far across an element is drawn. Its transform is "translate(X)".
pub fn drawn_x(tab: BrowserTab, selector: Str) -> Int {
  number_in(attribute_of(tab, selector, "transform").replace("translate(", "").replace(")", ""))
}

pub fn middles(tab: BrowserTab, line: Int = 0) -> List<Int> {
  List.filled_by(tab.count(css("#line-{line} .letter")), i => {
    drawn_x(tab, "#line-{line} .letters > :nth-child({i + 1})")
  })
}

// From each letter's middle to the next's.
pub fn distances(tab: BrowserTab, line: Int = 0) -> List<Int> {
  xs = middles(tab, line: line)
  List.filled_by(xs.size - 1, i => xs[i + 1] - xs[i])
}

// The area inside each patch of moss as it's drawn, in square millimeters.
pub fn drawn_areas(tab: BrowserTab, line: Int = 0) -> List<Int> {
  List.filled_by(tab.count(css("#line-{line} .moss")), i => {
    enclosed_area(attribute_of(tab, "#line-{line} .patches > :nth-child({i + 1}) .moss", "d"))
  })
}

// The path is made of steps such as H12v3, which goes across to 12 and then down by 3.
fn enclosed_area(path: Str) -> Int {
  var area = 0
  for step in path.replace("Z", "H").split('H') {
    (x, some(drop)) = step.cut('v') else continue
    area += number_in(x) * number_in(drop)
  }

  area
}

pub fn reading(tab: BrowserTab, name: Str) -> List<Text> { tab.texts(css("#{name} dd")) }

pub fn is_warning(tab: BrowserTab) -> Bool {
  tab.texts(role(:alert)).any(alert => alert.contains("couldn't be saved"))
}

// Letters and lines are counted from 0.
pub fn letter(index: Int, line: Int = 0) -> Text { css("#letter-{line}-{index}") }

pub fn chosen_index(tab: BrowserTab, line: Int = 0) -> Int {
  id = attribute_of(tab, ".handle[aria-pressed=true]", "id")
  number_in(id.strip_prefix("letter-{line}-") else panic("no letter is chosen in that line"))
}

// How far down the drawing a line is. Its transform is "translate(0 Y)".
pub fn top_of(tab: BrowserTab, line: Int) -> Int {
  number_in(
    attribute_of(tab, "#line-{line}", "transform").replace("translate(0 ", "").replace(")", "")
  )
}

// What each letter of each line is called, which tells its size and height.
fn letter_names(tab: BrowserTab) -> List<List<Text>> {
  expect tab.count(css(".handle")) == tab.count(css(".letter"))
  List.filled_by(tab.count(css(".letters")), line => {
    List.filled_by(tab.count(css("#line-{line} .letter")), i => tab.name_of(letter(i, line: line)))
  })
}

// A word point is spelled "point".
pub fn spelled_lines(tab: BrowserTab) -> List<Text> {
  letter_names(tab).map(names => names.map(name => name.cut_last(' ').1 else "").join(""))
}

// Each letter's middle and name, line by line.
pub type Setting = List<List<(Int, Text)>>

pub fn setting_in(tab: BrowserTab) -> Setting {
  names = letter_names(tab)
  List.filled_by(names.size, line => {
    xs = middles(tab, line: line)
    List.filled_by(xs.size, i => (xs[i], names[line][i]))
  })
}

// The words over the stone: the advice, a notice or the story.
pub fn said(tab: BrowserTab) -> Text { tab.texts(css(".advice")).join("") }

pub fn type_phrase(tab: BrowserTab, typed: Str) {
  tab.type("Your own phrase", typed)
  tab.press("enter")
}

pub fn press_times(tab: BrowserTab, target: Str, key: Str, times: Int) {
  tab.focus(target)
  for _ in 0..times { tab.press(key) }
}

// Moves the pointer to a point of the drawing, whatever lies over it.
pub fn pull_to(tab: BrowserTab, x: Int, y: Int = 50) {
  view_box = attribute_of(tab, "#draft", "viewBox").words().list().map(number_in)
  scale = tab.bounding_box(css("#draft")).width / F64(view_box[2])
  tab.point_at(css(".board"), F64(x - view_box[0]) * scale, F64(y - view_box[1]) * scale)
}

// Presses on a letter's middle, and gives how far across the drawing that is.
pub fn take_hold(tab: BrowserTab, index: Int, y: Int = 50, line: Int = 0) -> Int {
  x = middles(tab, line: line)[index]
  pull_to(tab, x, y: top_of(tab, line) + y)
  tab.pointer_down()
  x
}

pub fn drag_letter(tab: BrowserTab, index: Int, distance: Int, line: Int = 0) {
  pull_to(tab, take_hold(tab, index, line: line) + distance, y: top_of(tab, line) + 50)
  tab.pointer_up()
}

// Presses the keys that a hint calls for, on whichever letter it chose.
pub fn follow_by_keys(tab: BrowserTab, hint: Str) {
  if hint.contains("would join") or hint.contains("apart") { return tab.press("j") }
  if hint.contains("full size") { return tab.press("s") }
  if tab.is_visible("Make small") { tab.press("s") }
  for _ in 0..2 { tab.press("up") }
  if not hint.contains("set it high") { tab.press("down") }
  if hint.contains("set it low") { tab.press("down") }
}

pub fn is_inside(box: BoundingBox, outer: BoundingBox) -> Bool {
  box.x >= outer.x
    and box.x + box.width <= outer.x + outer.width
    and box.y >= outer.y
    and box.y + box.height <= outer.y + outer.height
}

// The positions of each two boxes that lie on one another.
pub fn overlapping(boxes: [BoundingBox]) -> List<(Int, Int)> {
  var found = List<(Int, Int)>()
  for j, later in boxes {
    for i in 0..j {
      if boxes[i].overlaps(later) { found.push((i, j)) }
    }
  }

  found
}

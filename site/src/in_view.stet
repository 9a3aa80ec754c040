// Scrolls to what the page has just said, and to the part of the stone that it speaks of. Nothing
// scrolls if they're in view already.
import page { Rect }
import ./pictures/scene { sink_percent }
import ./rules/setting { Position }
import ./rules/stone { Stone }
import ./subject { Subject }

// A scroll goes this many pixels further than it has to, if there's room.
const most_spare = 12.0

// From one edge of something to the other, across the window or down it.
data Stretch { from: F64, to: F64 }

fn Stretch.size(self) -> F64 { @to - @from }

pub action bring(subject: Subject) {
  restart if running

  // The words themselves may move the stone.
  before = page_top()
  await next_draw()

  // Carving gives the focus to the pause button, and the browser will have scrolled to show that.
  if subject is :first_line(_) {
    Window.scroll("html", 0, pixels(before))
    await next_draw()
  }

  boxes = boxes_of(subject)
  if subject is :letter(_) | :pair(_) { scroll_across(boxes) }
  scroll_down(boxes)
}

fn boxes_of(subject: Subject) -> List<Rect> {
  letters = subject.letters().map(letter_at)
  match subject {
    :nothing | :letter(_) => boxes_at(letters)
    :pair(at) => boxes_at(letters + ["#join-{at.line}-{at.index}"])
    :first_line(stone) => first_line_as_it_sinks(stone)
  }
}

fn letter_at(at: Position) -> Text { "#line-{at.line} .letters > :nth-child({at.index + 1})" }
fn boxes_at(selectors: [Text]) -> List<Rect> { selectors.filter_map(it => page.rect(it)) }

// Where the line is now, and where it will be once the carved stone has sunk.
fn first_line_as_it_sinks(stone: Stone) -> List<Rect> {
  [line, board, scene] = boxes_at(["#line-0", ".board", ".scene"]) else return []
  sunk = down(board).to - down(scene).to
  [line, Rect { ..line, y: line.y - sunk + board.height * sink_percent(stone) / 100.0 }]
}

// A pair's button is last, and is what's shown if the pair is wider than the window.
fn scroll_across(boxes: [Rect]) {
  (some(last), [scene, board]) = (boxes.last(), boxes_at([".scene", ".board"])) else return
  whole = around(boxes.map(across))
  wanted = if whole.size() <= scene.width { whole } else { across(last) }
  spare = min((scene.width - wanted.size()) / 2.0, most_spare)
  distance = distance_to(wanted, across(scene), spare)
  if distance != 0.0 {
    Window.scroll("scene", pixels(scene.x - board.x + distance), 0)
  }
}

// In a small window a notice stays at the top, over the stone. So it needs its own height above the
// letters, wherever it is now.
fn scroll_down(boxes: [Rect]) {
  words = page.rect(".advice") else return
  with_words = boxes.map(box => Stretch { ..down(box), from: box.y - words.height })
  window = Stretch { from: 0.0, to: F64(Window.size().1) }
  distance = distance_to(around(with_words + [down(words)]), window, most_spare)
  if distance != 0.0 { Window.scroll("html", 0, pixels(page_top() + distance)) }
}

// How far to scroll, so that what's wanted is among what's shown.
fn distance_to(wanted: Stretch, shown: Stretch, spare: F64) -> F64 {
  if wanted.from < shown.from { return wanted.from - shown.from - spare }
  if wanted.to > shown.to { wanted.to - shown.to + spare } else { 0.0 }
}

// How far down the page the window begins.
fn page_top() -> F64 { -(page.rect("html")?.y else 0.0) }

fn across(box: Rect) -> Stretch { Stretch { from: box.x, to: box.x + box.width } }
fn down(box: Rect) -> Stretch { Stretch { from: box.y, to: box.y + box.height } }
fn pixels(length: F64) -> Int { length.round().to_int_clamped() }

fn around(parts: [Stretch]) -> Stretch {
  var whole = parts[0]
  for part in parts {
    whole = Stretch { from: min(whole.from, part.from), to: max(whole.to, part.to) }
  }

  whole
}

import random { Rng }
import test_tabs { BoundingBox, BrowserTab, css, open_blank_tab }
import ./helpers { chosen_index, follow_by_keys, is_inside, letter, middles, open_masters }

with test_tabs

fn open_in(window: BoundingBox, address: Str) -> BrowserTab {
  tab = open_blank_tab()
  tab.resize(window.width.to_int_clamped(), window.height.to_int_clamped())
  tab.visit(address)
  tab
}

const phone = BoundingBox { x: 0.0, y: 0.0, width: 390.0, height: 800.0 }
const phone_on_its_side = BoundingBox { x: 0.0, y: 0.0, width: 800.0, height: 300.0 }
const laptop = BoundingBox { x: 0.0, y: 0.0, width: 1280.0, height: 800.0 }

test "on a phone, a hint scrolls to its pair and their button, and changes nothing else" {
  tab = open_in(phone, "/?phrase=1931-2019 Jane")
  before = middles(tab)
  tab.click("Hint")
  expect tab.has_text(css(".notice"), "The master would join N and E")
  expect tab.bounding_boxes(css(".letter"))[12..].all(box => is_inside(box, phone))
  expect is_inside(tab.bounding_box("Join N and E"), phone)
  expect middles(tab) == before and tab.is_disabled("Undo")
  board = tab.bounding_box(css(".board"))
  tab.click("Hint")
  expect tab.bounding_box(css(".board")) == board
}

// The chosen letter as it's drawn, and for a pair, the next one and their button too.
fn boxes_spoken_of(tab: BrowserTab, hint: Str, line: Int = 0) -> List<BoundingBox> {
  index = chosen_index(tab, line: line)
  drawn = tab.bounding_boxes(css("#line-{line} .letter"))
  if not hint.contains("would join") and not hint.contains("apart") { return [drawn[index]] }
  (first, second) = (drawn[index], drawn[index + 1])
  between = (first.x + first.width + second.x) / 2.0
  button = tab.bounding_boxes(css("[id^=join-{line}-]"))
    .min_by(box => (box.x + box.width / 2.0 - between).abs())
  [first, second, button else panic("the pair has no button")]
}

test "wherever the page is scrolled to, a hint shows all that it speaks of, and scrolls only for that" {
  set_time_limit(120s)
  seed = each(0..6)
  var rng = random.new(seed)
  window = [phone, phone_on_its_side, laptop][seed % 3]
  tab = open_in(window, "/?phrase={["Hic iacet Quintina Nemo", "Minimum of thin cloth"][seed / 3]}")
  for _ in 0..12 {
    tab.press_in(letter(rng.below(21)), ["j", "j", "s"][rng.below(3)])
  }

  for _ in 0..10 {
    // The focus takes the stone to another letter, and the page down to the tools.
    tab.focus(letter(rng.below(21)))
    tab.focus("Hint")
    (before, set_at) = (tab.bounding_box(css(".board")), middles(tab))
    tab.press("enter")
    hint = tab.texts(css(".notice"))[0]
    if hint.starts_with("The rest is sliding") { break }

    (after, boxes) = (tab.bounding_box(css(".board")), boxes_spoken_of(tab, hint))
    expect boxes.all(box => is_inside(box, window)) and middles(tab) == set_at
    window_before = BoundingBox { ..window, x: after.x - before.x, y: after.y - before.y }
    expect boxes.all(box => is_inside(box, window_before)) == (after == before)
    follow_by_keys(tab, hint)
  }
}

// Asks for a hint and follows it, if there's one to follow, and gives its words. They have to name
// a line, and show above all that they speak of. The page may scroll only for that.
fn take_hint(tab: BrowserTab, window: BoundingBox) -> Text? {
  tab.focus("Hint")
  before = tab.bounding_box(css(".board"))
  tab.press("enter")
  hint = tab.texts(css(".notice"))[0]
  if hint.starts_with("The rest is sliding") { return none }

  number = hint.strip_prefix("In line ")?.cut(',').0.to_int() else panic("it names no line")
  (after, words) = (tab.bounding_box(css(".board")), tab.bounding_box(css(".notice")))
  boxes = boxes_spoken_of(tab, hint, line: number - 1)
  expect is_inside(words, window)
  expect boxes.all(box => is_inside(box, window) and not box.overlaps(words))
  if after != before {
    were = boxes.map(box => {
      BoundingBox { ..box, x: box.x + before.x - after.x, y: box.y + before.y - after.y }
    })

    expect were.any(box => not is_inside(box, window) or box.y < words.height)
  }

  follow_by_keys(tab, hint)
  expect tab.count(css(".notice")) == 0
  hint
}

test "on a phone, each hint names its line and shows it, and none joins in a line that has room" {
  set_time_limit(120s)
  tab = open_in(phone, "/?phrase=Margaret Hill / Minnie")
  var hints = List<Text>()
  while take_hint(tab, phone) is some(hint) { hints.push(hint) }
  expect hints.filter(hint => hint.contains("would join"))
    == ["In line 1, the master would join H and I, with the button under them."]
  expect tab.count(css(".joined")) == 1 and tab.is_visible("Part H and I in line 1")

  tab.press_in(letter(4, line: 1), "j")
  expect take_hint(tab, phone) == "In line 2, the master would leave I and E apart."
  expect take_hint(tab, phone) is none
}

test "wherever a stone of three lines is scrolled to, a hint shows its words and its letters" {
  set_time_limit(120s)
  window = each(phone, phone_on_its_side, laptop)
  var rng = random.new(3)
  tab = open_in(window, "/?phrase=Clint Milton / Thin cloth / Quintina Nemo")
  for line in 0..3 { tab.press_in(letter(2 + line, line: line), "j") }
  var named = Set<Text>()
  loop {
    tab.focus(letter(rng.below(10), line: rng.below(3)))
    tab.focus("Start over")
    if rng.chance(0.5) { tab.scroll_by(css(".tally"), 0.0, 900.0) }
    named.add((take_hint(tab, window) else break).cut(',').0)
  }

  expect named.size == 3
}

test "a hint about a letter that's only just in view scrolls nothing" {
  tab = open_in(phone, "/?phrase=1931-2019 Jane")
  e = tab.bounding_boxes(css(".letter"))[13]
  tab.scroll_by(css(".scene"), (e.x + e.width - phone.width).ceil(), 0.0)
  board = tab.bounding_box(css(".board"))
  expect board.x < 0.0 and not is_inside(tab.bounding_box(letter(13)), phone)
  tab.click("Hint")
  expect tab.bounding_box(css(".board")) == board
}

const sideways = BoundingBox { x: 0.0, y: 0.0, width: 844.0, height: 390.0 }
const memorial = "MARGARET HILL / 1931-2019 / REST IN PEACE"

fn scrolled(tab: BrowserTab) -> F64 { -tab.bounding_box(css("html")).y }

// Whether the page's words and these parts of the stone are in the window, clear of each other.
fn are_in_view(tab: BrowserTab, parts: [BoundingBox], window: BoundingBox) -> Bool {
  words = tab.bounding_box(css(".advice"))
  is_inside(words, window) and parts.all(box => is_inside(box, window) and not box.overlaps(words))
}

fn first_line(tab: BrowserTab) -> List<BoundingBox> { tab.bounding_boxes(css("#line-0 .letter")) }

fn open_masters_in(window: BoundingBox, title: Str) -> BrowserTab {
  tab = open_masters(title)
  tab.resize(window.width.to_int_clamped(), window.height.to_int_clamped())
  tab
}

test "on a phone held sideways, a stone of one line shows all of a hint and of a refusal" {
  window = each(sideways, laptop)
  tab = open_in(window, "/")
  tab.click("Hint")
  expect tab.has_text(css(".notice"), "this O small")
  expect are_in_view(tab, [first_line(tab)[1]], window)

  tab.click("Make small")
  tab.click(letter(2))
  tab.click("Make small")
  expect tab.has_text(css(".notice"), "Two small letters") and are_in_view(tab, [], window)
  if window == laptop { expect scrolled(tab) == 0.0 }
}

test "on a phone held sideways, carving shows the story and the first line" {
  set_time_limit(120s)
  window = each(sideways, laptop)
  tab = open_masters_in(window, each("CORNELIA", memorial))
  tab.click("Carve it")
  expect tab.is_visible("Pause") and are_in_view(tab, first_line(tab), window)
  if window == laptop { expect scrolled(tab) == 0.0 }
}

// The smallest, and those on each side of where the layout changes.
const sizes: List<(Int, Int)> = [(390, 390), (844, 390), (390, 844), (704, 768), (1280, 500)]

fn window_of(size: (Int, Int)) -> BoundingBox {
  BoundingBox { x: 0.0, y: 0.0, width: F64(size.0), height: F64(size.1) }
}

fn most_scroll(tab: BrowserTab, window: BoundingBox) -> F64 {
  (tab.bounding_box(css("html")).height - window.height).round()
}

// Presses a key with the page scrolled to its top, its bottom or anywhere between. The words and
// the parts that they speak of have to be in view then, and the page may scroll only for that.
fn check_press(
  tab: BrowserTab,
  window: BoundingBox,
  target: Str,
  key: Str,
  edit rng: Rng,
  parts: fn() -> List<BoundingBox>,
) {
  tab.focus(target)
  tab.scroll_by(css(".tally"), 0.0, 2000.0)
  up = [0.0, 2000.0, (rng.float() * most_scroll(tab, window)).round()][rng.below(3)]
  tab.scroll_by(css(".tally"), 0.0, -up)
  before = scrolled(tab)
  tab.press(key)
  boxes = parts()
  expect are_in_view(tab, boxes, window)

  // The page may have got shorter, and the words belong at the top of the sky.
  gone = scrolled(tab) - min(before, most_scroll(tab, window))
  words = BoundingBox { ..tab.bounding_box(css(".advice")), y: tab.bounding_box(css(".sky")).y }
  window_before = BoundingBox { ..window, y: -gone }
  if (boxes + [words]).all(box => is_inside(box, window_before)) { expect gone == 0.0 }
}

test "in any window and wherever it's scrolled to, every hint and refusal is in view" {
  set_time_limit(240s)
  (size, phrase) = (each(sizes), each("Clint", "Lo / I / Tin"))
  window = window_of(size)
  tab = open_in(window, "/?phrase={phrase}")
  var rng = random.new(size.0 + size.1 + phrase.size)
  loop {
    for _ in 0..2 { check_press(tab, window, letter(0), "j", edit rng, () => []) }
    expect tab.has_text(css(".notice"), "joined only where")
      or tab.has_text(css(".notice"), "small")

    check_press(tab, window, "Hint", "enter", edit rng, () => {
      hint = tab.texts(css(".notice"))[0]
      named = hint.strip_prefix("In line ")?.cut(',').0.to_int() else 1
      if hint.starts_with("The rest") { [] } else { boxes_spoken_of(tab, hint, line: named - 1) }
    })

    hint = tab.texts(css(".notice"))[0]
    if hint.starts_with("The rest") { break }
    follow_by_keys(tab, hint)
  }

  check_press(tab, window, "Set it out", "enter", edit rng, () => [])
  expect tab.has_text(css(".notice"), "Type a name")
}

test "in any window and wherever it's scrolled to, carving shows the story and the first line" {
  set_time_limit(240s)
  (size, title) = (each(sizes), each("QUINN", "HI / Q / TOM"))
  tab = open_masters_in(window_of(size), title)
  var rng = random.new(size.0 + size.1 + title.size)
  for _ in 0..4 {
    check_press(tab, window_of(size), "Carve it", "enter", edit rng, () => first_line(tab))
    tab.click("Set it again")
  }
}

// Stet's look draws a ring 2 pixels wide, and 2 pixels out.
fn ring_around(box: BoundingBox) -> BoundingBox {
  BoundingBox { x: box.x - 4.0, y: box.y - 4.0, width: box.width + 8.0, height: box.height + 8.0 }
}

// The picture is painted over anything else that reaches into the scene.
test "after carving by keyboard, the pause button's focus ring is clear of the picture" {
  tab = open_masters("CORNELIA")
  tab.press_in("Carve it", "enter")
  expect tab.is_focused("Pause")
  ring = ring_around(tab.bounding_box("Pause"))
  expect is_inside(ring, laptop) and not ring.overlaps(tab.bounding_box(css(".scene")))
}

test "in any window, every control around the picture has room for its whole focus ring" {
  set_time_limit(120s)
  tab = open_masters("CORNELIA")
  if each(false, true) { tab.press_in("Carve it", "enter") }
  for width in [390, 703, 704, 1279, 1280, 1920] {
    tab.resize(width, 800)
    (whole_page, scene) = (tab.bounding_box(css("main")), tab.bounding_box(css(".scene")))
    for control in tab.bounding_boxes(css(":is(button, input):not(.scene *)")) {
      expect is_inside(ring_around(control), whole_page)
        and not ring_around(control).overlaps(scene)
    }
  }
}

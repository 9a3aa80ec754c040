import test_tabs { BoundingBox, BrowserTab, css, open_tab, role, wait }
import ./fixtures { commission_for }
import ./helpers {
  drag_letter, drawn_x, letter, middles, open_masters, press_times, pull_to, reading, said,
  take_hold, top_of,
}

with test_tabs

fn box_of(tab: BrowserTab, index: Int) -> BoundingBox { tab.bounding_boxes(css(".letter"))[index] }
fn year_shown(tab: BrowserTab) -> Text { tab.texts(css("#year")).join("") }
fn go_to_year(tab: BrowserTab, year: Int) { tab.type("Years since the carving", "{year}") }

test "a name that doesn't fit can't be carved" { expect open_tab("/").is_disabled("Carve it") }

test "the letters are carved where they were set, and a century passes by itself" {
  tab = open_masters("CORNELIA")
  set_at = middles(tab)
  tab.click("Carve it")
  expect middles(tab) == set_at and year_shown(tab) == "Year 0"
  expect tab.count(css(".greening path")) == 0 and tab.count(css(".leaf")) == 0
  wait(2s + 50 * 120ms + 60ms)
  expect year_shown(tab) == "Year 50" and said(tab) == "Moss takes root between the letters."
  wait(1m)
  expect year_shown(tab) == "Year 100" and tab.is_visible("Play")
  expect tab.count(css(".greening path")) > 0 and tab.count(css(".leaf")) > 0
}

test "an even inscription comes through unharmed" {
  tab = open_masters("CORNELIA")
  tab.click("Carve it")
  go_to_year(tab, 100)
  expect reading(tab, "verdict") == ["A master's work", "6 of 6 gaps will last the century"]
  expect said(tab).ends_with("every letter can still be read.")
  expect tab.count(css(".overgrowth path")) == 0 and tab.count(css(".flake")) == 0
}

test "each part of an even stone's story is told from its first year to its last" {
  tab = open_masters("CORNELIA")
  tab.click("Carve it")
  story: List<(List<Int>, Text)> = [
    ([11], "The letters are cut, and painted red."),
    ([12, 31], "Rain washes out the paint, and the first lichen comes."),
    ([32, 53], "Moss takes root between the letters."),
    ([54, 75], "A hard frost cracks one corner, but the letters hold."),
    ([76], "Ivy takes the edges, but the moss keeps to its gaps."),
  ]
  for (years, words) in story {
    for year in years {
      go_to_year(tab, year)
      expect said(tab) == words
    }
  }
}

test "moss overruns a wide gap, and frost breaks a tight one" {
  tab = open_masters("CORNELIA")
  tab.focus(letter(1))
  for _ in 0..12 { tab.press("right") }
  tab.click("Carve it")
  expect reading(tab, "verdict") == ["A journeyman's work", "4 of 6 gaps will last the century"]
  go_to_year(tab, 60)
  expect said(tab).contains("tight gap between O and R")
  expect tab.count(css(".flake")) == 1 and tab.count(css(".overgrowth path")) == 0
  (flake, o, r) = (tab.bounding_box(css(".flake")), box_of(tab, 1), box_of(tab, 2))
  expect flake.overlaps(o) and flake.x > o.x and flake.x + flake.width < r.x + r.width
  go_to_year(tab, 90)
  expect said(tab).contains("wide gap between C and O") and tab.count(css(".overgrowth path")) > 0
  go_to_year(tab, 100)
  expect said(tab).contains("2 uneven gaps")
}

test "a stone that's far from even is an apprentice's work" {
  tab = open_masters("CORNELIA")
  press_times(tab, letter(1), "right", 25)
  tab.click("Carve it")
  expect reading(tab, "evenness")[0] == "51 of 100"
  expect reading(tab, "verdict") == ["An apprentice's work", "3 of 6 gaps will last the century"]
}

test "with reduced motion, the years don't pass until Play is pressed" {
  tab = open_masters("CORNELIA")
  tab.set_reduced_motion(true)
  tab.click("Carve it")
  wait(10s)
  expect year_shown(tab) == "Year 0" and tab.is_visible("Play")
  tab.click("Play")
  wait(20s)
  expect year_shown(tab) == "Year 100"
}

test "the years can be paused, scrubbed and played again" {
  tab = open_masters("CORNELIA")
  tab.click("Carve it")
  wait(2s + 10 * 120ms + 60ms)
  tab.click("Pause")
  wait(5s)
  expect year_shown(tab) == "Year 10"
  tab.click("Play")
  go_to_year(tab, 100)
  tab.click("Play")
  expect year_shown(tab) == "Year 0"
  wait(3s)
  go_to_year(tab, 40)
  wait(5s)
  expect year_shown(tab) == "Year 40"
}

test "a carved stone can't be changed until it's set again, and then the century starts over" {
  tab = open_masters("CORNELIA")
  tab.press_in(letter(2), "left")
  set_at = middles(tab)
  tab.click("Carve it")
  tab.press("ctrl+z")
  tab.press("s")
  tab.press("c")
  wait(5s)
  expect middles(tab) == set_at
  tab.click("Set it again")
  expect middles(tab) == set_at and tab.is_enabled("Undo") and tab.is_focused("Carve it")
  tab.click("Carve it")
  expect year_shown(tab) == "Year 0"
}

test "carving in the middle of a drag cuts the letters where they stand, and ends the drag" {
  tab = open_masters("CORNELIA")
  start = take_hold(tab, 1)
  pull_to(tab, start + 6)
  set_at = middles(tab)
  tab.press_in("Carve it", "enter")
  tab.point_at(css(".board"), 10.0, 10.0)
  tab.press("escape")
  tab.pointer_up()
  expect set_at[1] == start + 6 and middles(tab) == set_at and year_shown(tab) == "Year 0"
  tab.click("Set it again")
  tab.click("Undo")
  expect middles(tab)[1] == start
}

test "the best score is kept, and a worse one doesn't replace it" {
  tab = open_masters("CORNELIA")
  tab.click("Carve it")
  tab.click("Set it again")
  tab.focus(letter(1))
  for _ in 0..12 { tab.press("right") }
  tab.click("Carve it")
  expect reading(tab, "evenness")[0] != "94 of 100"
  expect reading(tab, "evenness")[1] == "Your best is 94, and the master gets 94"
  tab.click("Next stone")
  expect tab.texts(css("[aria-selected=true]")) == ["VALENTINA"] and tab.is_disabled("Carve it")
  tab.reload()
  expect tab.texts(role(:tab))[..2] == ["CORNELIA 94", "VALENTINA"]
}

test "a score in the nineties isn't a master's, if he gets more" {
  set_time_limit(120s)
  tab = open_masters("MARGARET HILL / 1931-2019 / REST IN PEACE")
  expect reading(tab, "evenness")[0] == "95 of 100"
    and said(tab).contains("as evenly as a master's")
  tab.click("Carve it")
  expect reading(tab, "verdict")[0] == "A master's work"

  tab.click("Set it again")
  press_times(tab, letter(8, line: 1), "right", 10)
  expect reading(tab, "evenness")[0] == "93 of 100"
  expect said(tab).ends_with("there's too much between E and A in line 3.")
  press_times(tab, letter(8, line: 1), "right", 15)
  expect reading(tab, "evenness")[0] == "90 of 100"
  expect said(tab).ends_with("there's too much between 1 and 9 in line 2.")
  tab.click("Carve it")
  expect reading(tab, "verdict")[0] == "A journeyman's work"
  expect reading(tab, "evenness")[1] == "Your best is 95, and the master gets 95"
}

test "the first stone can be finished from scratch, with a tuck, a join and some drags" {
  tab = open_tab("/")
  tab.double_click(letter(1))
  tab.click("Join N and E")
  for index, target in commission_for("CORNELIA").masters[0].letters {
    drag_letter(tab, index, target.x - middles(tab)[index])
  }

  expect reading(tab, "fit")[0] == "It fits" and reading(tab, "evenness")[0] == "94 of 100"
  tab.click("Carve it")
  expect reading(tab, "verdict")[0] == "A master's work"
}

test "README.md's first stone goes just as it's told there" {
  set_time_limit(120s)
  tab = open_tab("/")
  _ = tab.bounding_box(letter(0))  // With a layout, a letter that's covered can't be clicked.
  expect reading(tab, "fit")[0] == "118 mm too long"
  tab.click(letter(1))
  tab.press("s")
  tab.click("Join N and E")
  expect reading(tab, "fit")[0] == "80 mm too long"
  for (index, presses, length) in [
    (1, 51, 583), (2, 18, 565), (3, 6, 559), (5, 2, 557), (6, 7, 550), (7, 6, 544),
  ] {
    tab.click(letter(index))
    for _ in 0..presses { tab.press("shift+left") }
    expect reading(tab, "fit")[1] == "{length} mm, on a face of 554"
  }

  tab.click("Center")
  expect reading(tab, "fit")[0] == "It fits" and reading(tab, "evenness")[0] == "94 of 100"
  tab.click("Carve it")
  expect reading(tab, "verdict") == ["A master's work", "6 of 6 gaps will last the century"]
}

test "a single letter fits from the start, and has no gaps to judge" {
  tab = open_tab("/?phrase=Q")
  expect reading(tab, "worst") == ["None", "There are no gaps to judge"]
  tab.click("Carve it")
  go_to_year(tab, 100)
  expect reading(tab, "verdict") == ["A master's work", "There are no gaps for the weather to find"]
}

test "a double-click on Carve it doesn't skip to the next stone" {
  tab = open_masters("CORNELIA")
  _ = tab.bounding_box("Carve it")  // This moves the test to a browser that has a layout.
  tab.double_click("Carve it")
  expect reading(tab, "verdict")[0] == "A master's work"
}

test "a complaint about a typed phrase gives way to the story again" {
  tab = open_masters("CORNELIA")
  tab.click("Carve it")
  go_to_year(tab, 40)
  tab.click("Set it out")
  expect said(tab) == "Type a name or a few words first."
  wait(7s)
  expect said(tab) == "Moss takes root between the letters."
}

// A gauge's percent, and the middle of its gap in the drawing.
data Gauged { percent: Int, line: Int, x: Int, y: Int }

fn gauges_in(tab: BrowserTab, line: Int) -> List<Gauged> {
  figures = tab.texts(css("#gauges-{line} .gauge"))
  List.filled_by(figures.size, i => Gauged {
    percent: figures[i].replace("−", "-").replace("%", "").to_int() else panic("it has no figure"),
    line,
    x: drawn_x(tab, "#gauges-{line} > g:nth-of-type({i + 1})"),
    y: top_of(tab, line) + 50,
  })
}

// The two numbers in a piece of a path or a transform.
fn point_of(text: Str) -> (F64, F64) {
  [x, y] =
    text.words().list().filter_map(word => word.to_float()) else panic("{text} isn't a point")
  (x, y)
}

fn is_near(point: (F64, F64), gap: Gauged, across: F64, down: F64) -> Bool {
  (point.0 - F64(gap.x)).abs() <= across and (point.1 - F64(gap.y)).abs() <= down
}

fn attributes_of(tab: BrowserTab, selector: Str, name: Str) -> List<Text> {
  List.filled_by(tab.count(css(selector)), i => {
    tab.attribute(css("{selector}:nth-child({i + 1} of {selector})"), name) else panic("no {name}")
  })
}

test "a stone is carved once every line fits, and each uneven gap comes to harm in its own line" {
  set_time_limit(120s)
  (tab, job) = (open_tab("/?phrase=Ann / Margaret Hill"), commission_for("Ann / Margaret Hill"))
  expect tab.count(css("#line-0 .off-stone")) == 0 and tab.count(css("#line-1 .off-stone")) > 0
  expect tab.is_disabled("Carve it") and reading(tab, "fit")[0] == "158 mm too long in line 2"

  for index, model in job.masters[1].letters {
    if model.is_small() { tab.press_in(letter(index, line: 1), "s") }
  }

  tab.click("Join H and I in line 2")
  drag_letter(tab, 0, 90, line: 1)
  drag_letter(tab, 12, -90, line: 1)
  drag_letter(tab, 0, -30)
  gaps = gauges_in(tab, 0) + gauges_in(tab, 1)
  (wide, tight) = (gaps.filter(gap => gap.percent > 15), gaps.filter(gap => gap.percent < -15))
  for line in 0..2 {
    expect wide.any(it => it.line == line) and tight.any(it => it.line == line)
  }

  expect wide.max_by(gap => gap.percent) == gaps[0] and tight.min_by(gap => gap.percent)?.line == 1
  set_at = (middles(tab), middles(tab, line: 1))

  tab.click("Carve it")
  go_to_year(tab, 60)
  expect said(tab).contains(" in line 2, and the stone flakes.")
  go_to_year(tab, 90)
  expect said(tab).contains("The wide gap between A and N in line 1 holds the damp")
  go_to_year(tab, 100)
  expect (middles(tab), middles(tab, line: 1)) == set_at
  harmed = wide.size + tight.size
  expect reading(tab, "verdict")[1] == "{13 - harmed} of 13 gaps will last the century"
  expect said(tab).contains("{harmed} uneven gaps")

  flakes = attributes_of(tab, ".flake", "transform")
    .map(it => point_of(it.replace("translate(", "").cut(')').0))
  expect flakes.size == tight.size
  for i, gap in tight { expect is_near(flakes[i], gap, 0.0, 16.0) }

  spilled = attributes_of(tab, ".overgrowth > :first-child > path", "d").join("").replace("h0", "")
  spots = spilled.split('M').list()[1..].map(point_of)
  expect wide.all(gap => spots.any(spot => is_near(spot, gap, 8.0, 20.0)))
  expect spots.all(spot => wide.any(gap => is_near(spot, gap, 85.0, 83.0)))
}

test "each way of breaking the same words has its own best score" {
  tab = open_masters("ANN / TOM")
  tab.click("Carve it")
  expect tab.texts(role(:tab))[5] == "YOURS 98"
  tab.visit("/?phrase={each("Ann Tom", "An / nTom")}")
  expect tab.texts(role(:tab))[5] == "YOURS"
  tab.visit("/?phrase=ann/tom")
  expect tab.texts(role(:tab))[5] == "YOURS 98"
}

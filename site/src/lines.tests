// A stone of several lines: typing it, moving its letters and keeping it.
import test_tabs { BoundingBox, BrowserTab, css, open_tab, role }
import ./fixtures { after, commission_for }
import ./helpers {
  drag_letter, drawn_areas, drawn_x, is_inside, letter, middles, open_draft, pull_to, reading,
  spelled_lines, take_hold, top_of, type_phrase,
}

with test_tabs

test "a slash starts a new line, and a line with nothing to carve is dropped" {
  tab = open_tab("/")
  type_phrase(tab, " / ann//tom / ")
  expect spelled_lines(tab) == ["ANN", "TOM"] and tab.count(css(".notice")) == 0
  type_phrase(tab, "Cornelia /")
  expect tab.texts(css("[aria-selected=true]")) == ["CORNELIA"]
  expect reading(tab, "fit")[1] == "672 mm, on a face of 554"
  type_phrase(tab, "Ann / 石 / Tom")
  expect spelled_lines(tab) == ["ANN", "TOM"] and tab.has_text(css(".notice"), "no design for 石")
}

test "four lines are refused, and so is a long one, by its number" {
  tab = open_tab("/")
  type_phrase(tab, "A/B/C/D")
  expect tab.texts(css(".notice")) == ["That comes to 4 lines, and the tallest stone takes 3."]
  type_phrase(tab, "Ann / " + "A".repeat(25))
  expect tab.has_text(css(".notice"), "Line 2 comes to 25 letters and spaces")
  expect spelled_lines(tab) == ["CORNELIA"]
}

test "the field takes three full lines with separate accents" {
  set_time_limit(120s)
  tab = open_tab("/")
  expect tab.attribute("Your own phrase", "maxlength") is none
  type_phrase(tab, List.filled(3, "E\u{301}".repeat(24)).join(" / "))
  expect spelled_lines(tab) == List.filled(3, "E".repeat(24))
}

test "the placeholder, the refusal of a long phrase and the help all mention the slash" {
  tab = open_tab("/")
  expect (tab.attribute("Your own phrase", "placeholder") else "").contains("/")
  type_phrase(tab, "The quick brown fox jumps")
  expect tab.has_text(css(".notice"), "A slash (/) starts a new line.")
  tab.click("How to play")
  expect tab.has_text(css("dialog"), "a slash (/) starts a new line")
}

test "the same words broken differently are another stone, and YOURS holds the breaks" {
  set_time_limit(120s)
  fresh = open_tab("/?phrase=Cornelia / Ann", browser: "fresh")
  first_line = middles(fresh)
  fresh.visit("/?phrase=Cornelia Ann")
  tab = open_tab("/")
  tab.press_in(letter(4), "right")
  nudged = middles(tab)

  type_phrase(tab, "Cornelia / Ann")
  expect middles(tab) == first_line and first_line != nudged
  tab.click("Join N and N in line 2")
  tab.reload()
  expect tab.is_visible("Part N and N in line 2") and tab.count(css(".joined")) == 1
  expect spelled_lines(open_tab(tab.address(), browser: "friend")) == ["CORNELIA", "ANN"]

  type_phrase(tab, "Cornelia Ann")
  expect spelled_lines(tab) == ["CORNELIApointANN"] and middles(tab) == middles(fresh)
  tab.click(role(:tab, "CORNELIA"))
  expect middles(tab) == nudged and tab.count(css(".joined")) == 0

  type_phrase(tab, "Cornelia / Ann")
  other = open_tab("/?phrase=VALENTINA")
  other.click(role(:tab, "YOURS"))
  expect spelled_lines(other) == ["CORNELIA", "ANN"] and other.is_visible("Part N and N in line 2")
}

test "a saved draft that breaks a rule in its second line is set aside whole" {
  tab = open_tab("/?phrase=On / No")
  first_draft = (middles(tab), middles(tab, line: 1))
  tab.press_in(letter(0), "left")
  (saved, last) = (tab.stored(:local, "ledger") else "", first_draft.1[1])
  expect saved.contains("\"x\":{last},")
  tab.store(:local, "ledger", saved.replace("\"x\":{last},", "\"x\":{last - 60},"))
  tab.reload()
  expect (middles(tab), middles(tab, line: 1)) == first_draft
}

test "two tabs that work on different lines of one stone keep each other's moves" {
  (one, other) = (open_tab("/?phrase=Ann / Nell"), open_tab("/?phrase=Ann / Nell"))
  one.click("Join N and N in line 1")
  other.click("Join N and E in line 2")
  expect one.count(css(".joined")) == 2 and one.is_disabled("Undo")
  one.reload()
  expect one.count(css(".joined")) == 2
}

const memorial = "/?phrase=Margaret Hill / 1931-2019 / Rest in peace"

// Whether the flag is over this line, between the letter at `index` and the next.
fn is_flag_after(tab: BrowserTab, line: Int, index: Int) -> Bool {
  xs = middles(tab, line: line)
  xs[index] < drawn_x(tab, "g:has(> .flag)") < xs[index + 1]
    and tab.attribute(css(".flag"), "transform") == tab.attribute(css("#line-{line}"), "transform")
    and tab.count(css(".gauge.worst")) == 1
    and tab.count(css("#gauges-{line} .gauge.worst")) == 1
}

test "a memorial of three lines has one typical area, one flag and one score" {
  tab = open_tab(memorial)
  expect spelled_lines(tab) == ["MARGARETpointHILL", "1931hyphen2019", "RESTpointINpointPEACE"]
  expect tab.count(css(".moss")) == 32 and tab.count(css(".gauge text")) == 32
  expect reading(tab, "evenness") == ["59 of 100", "The master gets 95"]
  expect reading(tab, "worst")
    == ["“GA” in line 1 is too wide", "70.5 cm², where 43.9 cm² is typical"]
  expect reading(tab, "fit")
    == ["158 mm too long in line 1", "1081, 530 and 940 mm, on a face of 923"]
  expect tab.has_text(css(".advice"), "Lines 1 and 3 are too long.")
  expect is_flag_after(tab, 0, 3) and tab.texts(css(".gauge.worst")) == ["+61%"]
  expect tab.is_disabled("Carve it")
}

test "the whole memorial, its gauges and Carve it show on a laptop, with nothing to scroll to" {
  tab = open_tab(memorial)
  tab.resize(1280, 800)
  window = BoundingBox { x: 0.0, y: 0.0, width: 1280.0, height: 800.0 }
  expect not tab.overflows_horizontally(css(".scene"))
  expect tab.bounding_boxes(css("main, .board, .gauge, #carve")).all(box => is_inside(box, window))
}

test "every line's gauges go by the median of the whole stone, and a tie goes to the first" {
  tab = open_tab("/?phrase=Ann / Tom")
  expect drawn_areas(tab) == [4384, 2704] and drawn_areas(tab, line: 1) == [5807, 4057]
  expect tab.texts(css("#gauges-0 .gauge")) == ["+4%", "−36%"]
  expect tab.texts(css("#gauges-1 .gauge")) == ["+38%", "−4%"]
  expect reading(tab, "evenness")[0] == "59 of 100" and is_flag_after(tab, 1, 0)
  expect reading(tab, "worst")[0] == "“TO” in line 2 is too wide"

  tab.visit("/?phrase=Ben / Ben")
  expect reading(tab, "evenness")[0] == "75 of 100" and is_flag_after(tab, 0, 0)
  expect reading(tab, "worst")[0] == "“BE” in line 1 is too tight"

  tab.visit("/?phrase=A / B / C")
  expect tab.count(css(".moss, .gauge, .flag")) == 0 and reading(tab, "evenness")[0] == "100 of 100"
}

test "nothing is joined, pushed or brought along across a line's end" {
  tab = open_tab("/?phrase=Ann / Nell")
  (ann, nell) = (middles(tab), middles(tab, line: 1))
  expect tab.count(css(".join")) == 2
    and tab.is_visible("Join N and N in line 1")
    and tab.is_visible("Join N and E in line 2")
  tab.press_in(letter(2), "j")
  expect tab.count(css(".joined")) == 0 and tab.is_disabled("Undo")

  tab.click("Bring the rest")
  _ = take_hold(tab, 0)
  pull_to(tab, 400, y: top_of(tab, 1) + 150)
  tab.pointer_up()
  expect middles(tab)[0] > ann[0] and middles(tab, line: 1) == nell
  expect spelled_lines(tab) == ["ANN", "NELL"]
  expect tab.bounding_box(letter(0)).y == tab.bounding_box(letter(1)).y
}

test "each line has its own allowance of small letters, and the chosen letter's is shown" {
  tab = open_tab("/?phrase=Ann / Nell")
  tab.press_in(letter(2), "s")
  expect tab.texts(css("#allowance")) == ["1 of 1 small in line 1"]
  tab.press_in(letter(0), "s")
  expect tab.has_text(css(".notice"), "In line 1, only one letter in four may be small.")
  tab.focus(letter(0, line: 1))
  expect tab.texts(css("#allowance")) == ["0 of 1 small in line 2"]
  tab.press("s")
  expect tab.name_of(letter(0, line: 1)).starts_with("Letter 1 in line 2, N, small")
  expect tab.name_of(letter(0)) == "Letter 1 in line 1, A"
}

test "Tab goes through the letters in reading order" {
  tab = open_tab("/?phrase=Hi / N / Em")
  tab.focus(letter(0))
  for (line, index) in [(0, 1), (1, 0), (2, 0), (2, 1)] {
    tab.press("tab")
    expect tab.is_focused(letter(index, line: line))
  }
}

fn both_lines(tab: BrowserTab) -> (List<Int>, List<Int>) { (middles(tab), middles(tab, line: 1)) }

test "one Undo covers the whole stone, as does Start over" {
  tab = open_tab("/?phrase=Ann / Nell")
  first_draft = both_lines(tab)
  tab.press_in(letter(1), "left")
  one_moved = both_lines(tab)
  tab.press_in(letter(1, line: 1), "left")
  both_moved = both_lines(tab)
  tab.click("Start over")
  for expected in [first_draft, both_moved, one_moved] {
    expect both_lines(tab) == expected
    tab.press("ctrl+z")
  }

  expect both_lines(tab) == first_draft and tab.is_disabled("Undo")
}

test "Center moves every line to the middle, and changes no gap" {
  (tab, job) = (open_tab("/?phrase=Cornelia / Ann"), commission_for("Cornelia / Ann"))
  tab.click("Bring the rest")
  drag_letter(tab, 0, -10)
  drag_letter(tab, 0, -200, line: 1)
  off_center = both_lines(tab)
  expect off_center.1[0] + job.first_draft[1].letters[0].shape.left == 0
  before = (drawn_areas(tab), drawn_areas(tab, line: 1), reading(tab, "evenness"))

  tab.click("Center")
  for n, line in job.first_draft {
    (xs, last) = (middles(tab, line: n), line.letters.size - 1)
    (left, right) = (xs[0] + line.letters[0].shape.left, xs[last] + line.letters[last].shape.right)
    expect (left - (job.stone.width - right)).abs() <= 1
  }

  expect (drawn_areas(tab), drawn_areas(tab, line: 1), reading(tab, "evenness")) == before
  tab.click("Center")
  tab.click("Undo")
  expect both_lines(tab) == off_center
}

test "the Fit reading names a line that's over a margin, though a longer one fits" {
  job = commission_for("Cornelia / Ann")
  tab = open_draft(job, [job.masters[0], after(job.masters[1], [:slide_rest(0, 150)])], width: 1280)
  expect reading(tab, "fit")[0] == "Over a margin in line 2" and tab.is_disabled("Carve it")
  expect tab.has_text(css(".advice"), "Line 2 is short enough now.")
  tab.click("Center")
  expect reading(tab, "fit")[0] == "It fits" and tab.is_enabled("Carve it")
}

test "in any window, the stone stays still while the readings and the advice change" {
  set_time_limit(120s)
  tab = open_tab(memorial)
  tab.resize(each(390, 704, 820, 1024, 1280), 1100)
  top = tab.bounding_box(css(".board")).y
  for (line, distance) in [(2, 60), (0, 120)] {
    drag_letter(tab, 0, distance, line: line)
    expect tab.bounding_box(css(".board")).y == top
  }

  expect reading(tab, "fit")[1] == "961, 530 and 880 mm, on a face of 923"
}

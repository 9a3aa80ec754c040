// A stone of several lines: typing it, moving its letters and keeping it.
import test_tabs { BoundingBox, BrowserTab, css, open_tab, role }
import ./crowding { is_inside }
import ./helpers { drawn_areas, drawn_x, letter, middles, reading }
import ./panels/orders { set_out }

with test_tabs

// A word point is spelled "point".
pub fn spelled_lines(tab: BrowserTab) -> List<Text> {
  List.filled_by(tab.count(css(".letters")), line => {
    names = List.filled_by(middles(tab, line: line).size, i => tab.name_of(letter(i, line: line)))
    names.map(name => name.cut_last(' ').1 else "").join("")
  })
}

test "a slash starts a new line, and a line with nothing to carve is dropped" {
  tab = open_tab("/")
  set_out(tab, " / ann//tom / ")
  expect spelled_lines(tab) == ["ANN", "TOM"] and tab.count(css(".notice")) == 0
  set_out(tab, "Cornelia /")
  expect tab.texts(css("[aria-selected=true]")) == ["CORNELIA"]
  expect reading(tab, "fit")[1] == "672 mm, on a face of 554"
  set_out(tab, "Ann / 石 / Tom")
  expect spelled_lines(tab) == ["ANN", "TOM"] and tab.has_text(css(".notice"), "no design for 石")
}

test "four lines are refused, and so is a long one, by its number" {
  tab = open_tab("/")
  set_out(tab, "A/B/C/D")
  expect tab.texts(css(".notice")) == ["That comes to 4 lines, and the tallest stone takes 3."]
  set_out(tab, "Ann / " + "A".repeat(25))
  expect tab.has_text(css(".notice"), "Line 2 comes to 25 letters and spaces")
  expect spelled_lines(tab) == ["CORNELIA"]
}

test "the field takes three full lines with separate accents" {
  set_time_limit(120s)
  tab = open_tab("/")
  expect tab.attribute("Your own phrase", "maxlength") is none
  set_out(tab, List.filled(3, "E\u{301}".repeat(24)).join(" / "))
  expect spelled_lines(tab) == List.filled(3, "E".repeat(24))
}

test "the placeholder, the refusal of a long phrase and the help all mention the slash" {
  tab = open_tab("/")
  expect (tab.attribute("Your own phrase", "placeholder") else "").contains("/")
  set_out(tab, "The quick brown fox jumps")
  expect tab.has_text(css(".notice"), "A slash (/) starts a new line.")
  tab.click("How to play")
  expect tab.has_text(css("dialog"), "a slash (/) starts a new line")
}

test "the same words broken differently are another stone, and YOURS holds the breaks" {
  fresh = open_tab("/?phrase=Cornelia / Ann", browser: "fresh")
  first_line = middles(fresh)
  fresh.visit("/?phrase=Cornelia Ann")
  tab = open_tab("/")
  tab.press_in(letter(4), "right")
  nudged = middles(tab)

  set_out(tab, "Cornelia / Ann")
  expect middles(tab) == first_line and first_line != nudged
  tab.click(css("#join-1-2"))
  tab.reload()
  expect tab.is_visible(css("#join-1-2.joined")) and tab.count(css(".joined")) == 1
  expect spelled_lines(open_tab(tab.address(), browser: "friend")) == ["CORNELIA", "ANN"]

  set_out(tab, "Cornelia Ann")
  expect spelled_lines(tab) == ["CORNELIApointANN"] and middles(tab) == middles(fresh)
  tab.click(role(:tab, "CORNELIA"))
  expect middles(tab) == nudged and tab.count(css(".joined")) == 0

  set_out(tab, "Cornelia / Ann")
  other = open_tab("/?phrase=VALENTINA")
  other.click(role(:tab, "YOURS"))
  expect spelled_lines(other) == ["CORNELIA", "ANN"] and other.is_visible(css("#join-1-2.joined"))
}

test "a saved draft that breaks a rule in its second line is set aside whole" {
  tab = open_tab("/?phrase=On / No")
  first_draft = (middles(tab), middles(tab, line: 1))
  tab.press_in(letter(0), "left")
  (saved, last) = (tab.stored(:local, "ledger") else "", first_draft.1[1])
  expect saved.contains("\"x\":{last},")
  tab.store(:local, "ledger", saved.replace("\"x\":{last},", "\"x\":{last - 60},"))
  tab.reload()
  expect (middles(tab), middles(tab, line: 1)) == first_draft
}

test "two tabs that work on different lines of one stone keep each other's moves" {
  (one, other) = (open_tab("/?phrase=Ann / Nell"), open_tab("/?phrase=Ann / Nell"))
  one.click(css("#join-0-2"))
  other.click(css("#join-1-1"))
  expect one.count(css(".joined")) == 2 and one.is_disabled("Undo")
  one.reload()
  expect one.count(css(".joined")) == 2
}

const memorial = "/?phrase=Margaret Hill / 1931-2019 / Rest in peace"

// Whether the flag is over this line, between the letter at `index` and the next.
fn is_flag_after(tab: BrowserTab, line: Int, index: Int) -> Bool {
  xs = middles(tab, line: line)
  xs[index] < drawn_x(tab, "g:has(> .flag)") < xs[index + 1]
    and tab.attribute(css(".flag"), "transform") == tab.attribute(css("#line-{line}"), "transform")
    and tab.count(css(".gauge.worst")) == 1
    and tab.count(css("#gauges-{line} .gauge.worst")) == 1
}

test "a memorial of three lines has one typical area, one flag and one score" {
  tab = open_tab(memorial)
  expect spelled_lines(tab) == ["MARGARETpointHILL", "1931hyphen2019", "RESTpointINpointPEACE"]
  expect tab.count(css(".moss")) == 32 and tab.count(css(".gauge text")) == 32
  expect reading(tab, "evenness") == ["59 of 100", "The master gets 95"]
  expect reading(tab, "worst")[1] == "70.5 cm², where 43.9 cm² is typical"
  expect is_flag_after(tab, 0, 3) and tab.texts(css(".gauge.worst")) == ["+61%"]
  expect tab.is_disabled("Carve it")
}

test "the whole memorial, its gauges and Carve it show on a laptop, with nothing to scroll to" {
  tab = open_tab(memorial)
  tab.resize(1280, 800)
  window = BoundingBox { x: 0.0, y: 0.0, width: 1280.0, height: 800.0 }
  expect not tab.overflows_horizontally(css(".scene"))
  expect tab.bounding_boxes(css("main, .board, .gauge, #carve")).all(box => is_inside(box, window))
}

test "every line's gauges go by the median of the whole stone, and a tie goes to the first" {
  tab = open_tab("/?phrase=Ann / Tom")
  expect drawn_areas(tab) == [4384, 2704] and drawn_areas(tab, line: 1) == [5807, 4057]
  expect tab.texts(css("#gauges-0 .gauge")) == ["+4%", "−36%"]
  expect tab.texts(css("#gauges-1 .gauge")) == ["+38%", "−4%"]
  expect reading(tab, "evenness")[0] == "59 of 100" and is_flag_after(tab, 1, 0)

  tab.visit("/?phrase=Ben / Ben")
  expect reading(tab, "evenness")[0] == "75 of 100" and is_flag_after(tab, 0, 0)

  tab.visit("/?phrase=A / B / C")
  expect tab.count(css(".moss, .gauge, .flag")) == 0 and reading(tab, "evenness")[0] == "100 of 100"
}

import test_tabs { BrowserTab, css, open_tab }
import ./helpers { drag_letter, middles, overlapping }

with test_tabs

fn open_in(width: Int, phrase: Str) -> BrowserTab {
  tab = open_tab("/")
  tab.resize(width, 800)
  tab.type("Your own phrase", phrase)
  tab.click("Set it out")
  tab
}

test "on a phone, the figures on each side of an I are apart" {
  figures = open_in(390, "Philip Smith").bounding_boxes(css(".gauge text"))
  expect figures.size == 11 and overlapping(figures) == []
}

test "on a phone, the edge of a join button makes its own join" {
  tab = open_in(390, "Philip Smith")
  expect overlapping(tab.bounding_boxes(css(".join"))) == []
  button = tab.bounding_box("Join H and I")
  tab.point_at("Join H and I", button.width - 1.0, button.height / 2.0)
  tab.pointer_down()
  tab.pointer_up()
  expect tab.is_visible("Part H and I")
}

test "on a laptop, the figures on each side of a word point are apart" {
  figures = open_in(1280, "In loving memory").bounding_boxes(css(".gauge text"))
  expect figures.size == 15 and overlapping(figures) == []
}

test "letters that are pushed right together keep their figures and buttons apart" {
  tab = open_in(390, "PHILIP")
  drag_letter(tab, 5, -300)
  expect middles(tab) == [-19, 53, 117, 166, 214, 264]
  expect overlapping(tab.bounding_boxes(css(".gauge text"))) == []
  expect tab.count(css(".gauge text")) == 5 and tab.is_visible(css(".gauge.worst text"))
  expect overlapping(tab.bounding_boxes(css(".join"))) == []
}

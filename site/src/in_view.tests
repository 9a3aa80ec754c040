import test_tabs { BoundingBox, BrowserTab, css, open_blank_tab }
import ./crowding { is_inside }
import ./helpers { middles }

with test_tabs

fn open_in(window: BoundingBox, address: Str) -> BrowserTab {
  tab = open_blank_tab()
  tab.resize(window.width.to_int_clamped(), window.height.to_int_clamped())
  tab.visit(address)
  tab
}

const phone = BoundingBox { x: 0.0, y: 0.0, width: 390.0, height: 800.0 }

test "on a phone, a hint scrolls to its pair and their button, and changes nothing else" {
  tab = open_in(phone, "/?phrase=1931-2019 Jane")
  before = middles(tab)
  tab.click("Hint")
  expect tab.has_text(css(".notice"), "The master would join N and E")
  expect tab.bounding_boxes(css(".letter"))[12..].all(box => is_inside(box, phone))
  expect is_inside(tab.bounding_box("Join N and E"), phone)
  expect middles(tab) == before and tab.is_disabled("Undo")
  board = tab.bounding_box(css(".board"))
  tab.click("Hint")
  expect tab.bounding_box(css(".board")) == board
}

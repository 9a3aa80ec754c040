import test_tabs { css, open_tab }
import ./helpers { drag_letter, drawn_areas, letter, middles, pull_to, reading, take_hold }

with test_tabs

const first_draft: List<Int> = [-19, 80, 180, 277, 364, 435, 490, 565]

test "a letter follows the pointer, and moves moss from one of its gaps to the other" {
  tab = open_tab("/")
  drag_letter(tab, 4, 6)
  expect middles(tab) == [-19, 80, 180, 277, 370, 435, 490, 565]
  expect drawn_areas(tab)[3..5] == [2700 + 600, 4136 - 600]
  expect reading(tab, "worst")[0] == "C O, too wide"
}

test "letters that were pushed spring back while the drag lasts" {
  tab = open_tab("/")
  start = take_hold(tab, 7)
  pull_to(tab, start - 60)
  expect middles(tab)[7] == 505 and middles(tab)[6] < 490
  pull_to(tab, start)
  tab.pointer_up()
  expect middles(tab) == first_draft and tab.is_disabled("Undo")
}

test "Escape gives up a drag, and the pointer then moves nothing" {
  tab = open_tab("/")
  start = take_hold(tab, 7)
  pull_to(tab, start - 60)
  tab.press("escape")
  pull_to(tab, start - 70)
  tab.pointer_up()
  expect middles(tab) == first_draft and tab.is_disabled("Undo")
}

test "a second finger can't take over a drag, and an interrupted touch puts the letters back" {
  tab = open_tab("/")
  tab.finger_down(letter(7), 40.0, 60.0)
  tab.finger_move(letter(7), 0.0, 60.0)
  dragged = middles(tab)
  expect dragged[7] < 565
  tab.finger_down(letter(0), 20.0, 60.0, finger: 2)
  tab.finger_move(letter(0), 60.0, 60.0, finger: 2)
  expect middles(tab) == dragged
  tab.cancel_touch()
  expect middles(tab) == first_draft
}

test "the arrows nudge the chosen letter, and Shift or the switch brings the rest along" {
  tab = open_tab("/")
  expect tab.is_disabled("Nudge left")
  tab.press_in(letter(5), "right")
  expect middles(tab)[4..] == [364, 436, 490, 565]
  tab.press("shift+left")
  expect middles(tab)[4..] == [364, 435, 489, 564]
  tab.click("Bring the rest")
  tab.click("Nudge left")
  expect middles(tab)[4..] == [364, 434, 488, 563]
}

test "Undo takes back a drag or a run of nudges as one step, and can undo starting over" {
  tab = open_tab("/")
  drag_letter(tab, 4, 6)
  dragged = middles(tab)
  for _ in 0..3 { tab.press("left") }
  nudged = middles(tab)
  tab.click("Start over")
  expect middles(tab) == first_draft
  tab.click("Undo")
  expect middles(tab) == nudged
  tab.press("ctrl+z")
  expect middles(tab) == dragged
  tab.click("Undo")
  expect middles(tab) == first_draft and tab.is_disabled("Undo")
  tab.click("Redo")
  expect middles(tab) == dragged
}

import test_tabs { css, open_tab }
import ./helpers {
  distances, drag_letter, drawn_areas, letter, middles, open_masters, press_times, pull_to, reading,
  setting_in, take_hold,
}

with test_tabs

const first_draft: List<Int> = [-19, 80, 180, 277, 364, 435, 490, 565]

test "a letter follows the pointer, and moves moss from one of its gaps to the other" {
  tab = open_tab("/")
  drag_letter(tab, 4, 6)
  expect middles(tab) == [-19, 80, 180, 277, 370, 435, 490, 565]
  expect drawn_areas(tab)[3..5] == [2700 + 600, 4136 - 600]
  expect reading(tab, "worst")[0] == "“CO” is too wide"
}

test "letters that were pushed spring back while the drag lasts" {
  tab = open_tab("/")
  start = take_hold(tab, 7)
  pull_to(tab, start - 60)
  expect middles(tab)[7] == 505 and middles(tab)[6] < 490
  pull_to(tab, start)
  tab.pointer_up()
  expect middles(tab) == first_draft and tab.is_disabled("Undo")
}

test "Escape gives up a drag, and the pointer then moves nothing" {
  tab = open_tab("/")
  start = take_hold(tab, 7)
  pull_to(tab, start - 60)
  tab.press("escape")
  pull_to(tab, start - 70)
  tab.pointer_up()
  expect middles(tab) == first_draft and tab.is_disabled("Undo")
}

test "a second finger can't take over a drag, and an interrupted touch puts the letters back" {
  tab = open_tab("/")
  tab.finger_down(letter(7), 40.0, 60.0)
  tab.finger_move(letter(7), 0.0, 60.0)
  dragged = middles(tab)
  expect dragged[7] < 565
  tab.finger_down(letter(0), 20.0, 60.0, finger: 2)
  tab.finger_move(letter(0), 60.0, 60.0, finger: 2)
  expect middles(tab) == dragged
  tab.cancel_touch()
  expect middles(tab) == first_draft
}

test "a finger that lands on a small letter's groove keeps hold of it as it changes height" {
  tab = open_tab("/")
  tab.press_in(letter(6), "s")
  box = tab.bounding_box(letter(6))
  tab.finger_down(letter(6), box.width / 2.0, box.height / 2.0)
  for _ in 0..2 { tab.finger_move(letter(6), box.width / 2.0, box.height) }
  tab.finger_up()
  expect tab.name_of(letter(6)) == "Letter 7, I, small and low"
}

test "the arrows nudge the chosen letter, and Shift or the switch brings the rest along" {
  tab = open_tab("/")
  expect tab.is_disabled("Nudge left")
  tab.press_in(letter(5), "right")
  expect middles(tab)[4..] == [364, 436, 490, 565]
  tab.press("shift+left")
  expect middles(tab)[4..] == [364, 435, 489, 564]
  tab.click("Bring the rest")
  tab.click("Nudge left")
  expect middles(tab)[4..] == [364, 434, 488, 563]
}

test "Undo takes back a drag or a run of nudges as one step, and can undo starting over" {
  tab = open_tab("/")
  drag_letter(tab, 4, 6)
  dragged = middles(tab)
  for _ in 0..3 { tab.press("left") }
  nudged = middles(tab)
  tab.click("Start over")
  expect middles(tab) == first_draft
  tab.click("Undo")
  expect middles(tab) == nudged
  tab.press("ctrl+z")
  expect middles(tab) == dragged
  tab.click("Undo")
  expect middles(tab) == first_draft and tab.is_disabled("Undo")
  tab.click("Redo")
  expect middles(tab) == dragged
}

test "each letter's run of nudges is its own step of Undo, and a new nudge leaves nothing to redo" {
  tab = open_tab("/")
  press_times(tab, letter(4), "right", 2)
  press_times(tab, letter(4), "shift+right", 2)
  press_times(tab, letter(1), "left", 3)
  expect distances(tab) == [96, 103, 97, 91, 69, 55, 75]
  tab.click("Undo")
  expect distances(tab) == [99, 100, 97, 91, 69, 55, 75]
  tab.click("Undo")
  expect middles(tab) == first_draft and tab.is_enabled("Redo")
  tab.press_in(letter(2), "left")
  expect tab.is_disabled("Redo")
}

test "a letter that's made small takes the height of the hollow, and slides into it" {
  tab = open_tab("/")
  tab.double_click(letter(1))
  expect tab.name_of(letter(1)) == "Letter 2, O, small and middle"
  expect tab.texts(css("#allowance")) == ["1 of 2 small"]
  drag_letter(tab, 1, -85)
  expect middles(tab)[..2] == [-19, -5]

  // It can still be reached, though it's inside the C.
  tab.click(letter(3))
  tab.click(letter(1))
  tab.click("Restore")
  expect tab.name_of(letter(1)) == "Letter 2, O"
    and tab.texts(css("#allowance")) == ["0 of 2 small"]
  expect middles(tab)[1] - middles(tab)[0] > 80
}

test "a small letter is raised and lowered by its buttons, the arrows or a drag" {
  tab = open_tab("/")
  tab.press_in(letter(6), "s")
  expect tab.name_of(letter(6)) == "Letter 7, I, small and high" and tab.is_disabled("Raise")
  tab.click("Lower")
  tab.press("down")
  tab.press("down")
  expect tab.name_of(letter(6)) == "Letter 7, I, small and low" and tab.is_disabled("Lower")
  pull_to(tab, take_hold(tab, 6, y: 74), y: 52)
  tab.pointer_up()
  expect tab.name_of(letter(6)) == "Letter 7, I, small and middle"
}

test "a plain drag that lowers a small letter makes room for it, all as one step of Undo" {
  tab = open_masters("CORNELIA")
  before = setting_in(tab)
  masters = middles(tab)
  pull_to(tab, take_hold(tab, 1), y: 50 + 24)
  tab.pointer_up()
  expect tab.name_of(letter(1)) == "Letter 2, O, small and low"
  expect middles(tab)[1..] == masters[1..] and distances(tab)[0] == 69
  expect reading(tab, "fit")[0] == "11 mm too long" and reading(tab, "evenness")[0] == "76 of 100"
  tab.click("Undo")
  expect setting_in(tab) == before and tab.is_disabled("Undo")
}

test "only compatible uprights offer a join, which takes away their gap until they're parted" {
  tab = open_tab("/")
  expect tab.count(css(".join")) == 1
  tab.click("Join N and E")
  expect drawn_areas(tab) == [6220, 2853, 4515, 4136, 5174, 4491]
  expect reading(tab, "fit")[0] == "80 mm too long"
  tab.click("Part N and E")
  expect drawn_areas(tab).size == 7 and tab.is_visible("Join N and E")
}

test "a move that's refused says why, and changes nothing" {
  tab = open_tab("/")
  tab.press_in(letter(0), "j")
  expect tab.has_text(css(".notice"), "only where each turns a straight upright")
  expect middles(tab) == first_draft and tab.is_disabled("Undo")
  tab.press("s")
  expect tab.count(css(".notice")) == 0
  tab.double_click(letter(1))
  expect tab.texts(css(".notice")) == ["Two small letters can't stand side by side."]
}

test "a T may join a K, though its bar runs into the K's arm" {
  tab = open_tab("/?phrase=Atkins")
  tab.click("Join T and K")
  expect tab.is_visible("Part T and K")
}

test "a join that's too crowded keeps its button, which says why" {
  tab = open_tab("/?phrase=THT")
  tab.click("Join T and H")
  tab.click("Join H and T")
  expect tab.texts(css(".notice")) == ["That would leave too thin a wall between two letters."]
  expect tab.is_visible("Join H and T")
}

test "a key that's pressed in the middle of a drag ends the drag first" {
  tab = open_tab("/")
  start = take_hold(tab, 3)
  pull_to(tab, start + 4)
  tab.press("j")
  joined = middles(tab)
  pull_to(tab, start + 40)
  tab.pointer_up()
  expect middles(tab) == joined and tab.is_visible("Part N and E")
  tab.click("Undo")
  expect middles(tab)[3..5] == [281, 364]
}

test "Center moves a line as a whole, as one step of Undo, or none if it's centered already" {
  tab = open_tab("/")
  tab.click("Center")
  expect middles(tab) == first_draft and tab.is_disabled("Undo")
  tab.press_in(letter(0), "shift+left")
  for _ in 0..6 { tab.press("shift+left") }
  for _ in 0..2 { tab.press("c") }
  expect middles(tab) == first_draft
  tab.click("Undo")
  expect middles(tab) == first_draft.map(x => x - 7)
}

test "the key C needs no letter to be chosen, and what it does is saved" {
  tab = open_tab("/")
  tab.press_in(letter(0), "left")
  for _ in 0..9 { tab.press("left") }
  tab.reload()
  tab.press("c")
  tab.reload()
  expect middles(tab) == [-24] + first_draft[1..].map(x => x + 5)
}

// A move leaves alone the gaps that it isn't about.
import random
import test_tabs { open_tab }
import ./fixtures { commission_for }
import ./helpers {
  chosen_index, distances, drag_letter, letter, middles, open_masters, press_times, pull_to,
  reading, take_hold,
}
import ./rules/pushing { group_of }

with test_tabs

const fresh: List<Int> = [99, 100, 97, 87, 71, 55, 75]
const masters: List<Int> = [48, 82, 91, 49, 69, 48, 69]

test "Shift opens one gap, until the line's end reaches its stop" {
  tab = open_tab("/")
  expect distances(tab) == fresh
  press_times(tab, letter(1), "shift+right", 40)
  expect distances(tab) == [119] + fresh[1..]
  expect reading(tab, "fit")[1] == "692 mm, on a face of 554"
}

test "Bring the rest closes one gap as far as the wall, and pushes nothing" {
  tab = open_tab("/")
  before = middles(tab)
  tab.click("Bring the rest")
  drag_letter(tab, 7, -400)
  expect middles(tab)[..7] == before[..7] and distances(tab)[6] == 68
  expect reading(tab, "fit")[1] == "665 mm, on a face of 554"
}

test "Shift stops a finished line at its margin, and brings it back as it was" {
  tab = open_masters("CORNELIA")
  before = middles(tab)
  expect distances(tab) == masters
  press_times(tab, letter(2), "shift+right", 12)
  expect distances(tab) == [48, 87] + masters[2..]
  expect reading(tab, "fit") == ["It fits", "549 mm, on a face of 554"]
  press_times(tab, letter(2), "shift+left", 5)
  expect middles(tab) == before and reading(tab, "evenness")[0] == "94 of 100"
}

test "a drag that brings the rest lifts a small letter only where that changes no other gap" {
  tab = open_tab("/?phrase=LOT")
  tab.press_in(letter(1), "s")
  press_times(tab, letter(1), "down", 2)
  drag_letter(tab, 2, -400)
  tight = middles(tab)
  tab.click("Bring the rest")

  // There's room for the O halfway up, but the T's bar is in its way at the top.
  start = take_hold(tab, 1, y: 74)
  pull_to(tab, start + 3, y: 26)
  expect middles(tab) == [tight[0], tight[1] + 3, tight[2] + 3]
  expect tab.name_of(letter(1)) == "Letter 2, O, small and low"
  pull_to(tab, start + 3, y: 50)
  expect middles(tab) == [tight[0], tight[1] + 3, tight[2] + 3]
  expect tab.name_of(letter(1)) == "Letter 2, O, small and middle"
}

test "wherever a letter is dragged with the rest, they go as one and the earlier ones stay" {
  set_time_limit(120s)
  title = each("CLEOPATRA", "TOTAL")
  tab = open_masters(title)
  model = commission_for(title).masters[0].letters
  var rng = random.new(title.size)
  tab.click("Bring the rest")
  for turn in 0..3 * model.size {
    (before, y) = (middles(tab), rng.between(10, 90))
    start = take_hold(tab, turn % model.size, y: y)
    pull_to(tab, start + rng.between(-30, 30), y: y + rng.between(-50, 50))
    tab.pointer_up()

    // The press may have taken a small letter in this one's hollow.
    first = group_of(model, chosen_index(tab)).first
    gone = middles(tab)[first] - before[first]
    expect middles(tab) == before[..first] + before[first..].map(middle => middle + gone)
  }
}

test "a parting or a size moves each side as one, even past a margin" {
  tab = open_masters("CORNELIA")
  before = middles(tab)
  tab.press_in(letter(3), "j")
  expect distances(tab) == [48, 82, 91, 92, 69, 48, 69]
  expect reading(tab, "fit")[0] == "33 mm too long"
  tab.press("j")
  expect distances(tab) == masters and middles(tab) == before
  expect reading(tab, "fit")[0] == "It fits" and reading(tab, "evenness")[0] == "94 of 100"

  tab.press_in(letter(1), "s")
  expect distances(tab) == [83, 85] + masters[2..] and middles(tab)[1] == before[1]
  expect reading(tab, "fit")[0] == "28 mm too long"
  tab.click("Undo")
  expect middles(tab) == before and tab.is_visible("Restore")
}

test "a line that a parting would take out of the picture slides back whole" {
  tab = open_tab("/")
  tab.press_in(letter(3), "j")
  press_times(tab, letter(0), "shift+right", 30)
  tab.press_in(letter(3), "j")
  expect distances(tab) == [99, 100, 97, 92, 71, 55, 75]
  expect reading(tab, "fit")[1] == "677 mm, on a face of 554"
  parted = middles(tab)
  tab.reload()
  expect middles(tab) == parted
}

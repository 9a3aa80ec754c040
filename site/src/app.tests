import test_tabs { css, open_tab, role }
import ./helpers { drawn_areas, drawn_x, is_inside, letter, middles, reading }

with test_tabs

test "the page opens on a name that hangs off both ends of its stone, with moss in each gap" {
  tab = open_tab("/")
  expect tab.count(css(".letter")) == 8
  expect tab.count(css(".letter.off-stone")) == 2
  expect tab.count(css(".moss")) == 7
}

// The median of these areas is 4491. They miss it by 6220 in all, which is 19.8% each on average.
test "the figures, the gauges and the flag agree with the moss that's drawn" {
  tab = open_tab("/")
  expect drawn_areas(tab) == [6220, 2853, 4515, 2700, 4136, 5174, 4491]
  expect tab.texts(css(".gauge")) == ["+38%", "−36%", "+1%", "−40%", "−8%", "+15%", "0%"]
  expect tab.texts(css(".gauge.even")) == ["+1%", "0%"]
  expect tab.texts(css(".gauge.worst")) == ["−40%"]
  expect reading(tab, "evenness")[0] == "60 of 100"
  expect reading(tab, "worst") == ["“NE” is too tight", "27.0 cm², where 44.9 cm² is typical"]
  expect middles(tab)[3] < drawn_x(tab, "g:has(> .flag)") < middles(tab)[4]
  expect reading(tab, "fit") == ["118 mm too long", "672 mm, on a face of 554"]
}

test "two gaps are equally far from their median, so the first is flagged" {
  tab = open_tab("/")
  tab.type("Your own phrase", "Ben")
  tab.click("Set it out")
  expect drawn_areas(tab) == [4467, 5740]
  expect middles(tab)[0] < drawn_x(tab, "g:has(> .flag)") < middles(tab)[1]
  expect reading(tab, "worst") == ["“BE” is too tight", "44.7 cm², where 51.0 cm² is typical"]
  expect tab.texts(css(".gauge")) == ["−12%", "+12%"]
  expect reading(tab, "evenness")[0] == "75 of 100"

  tab.visit("/?phrase=Mia")
  expect drawn_areas(tab) == [2664, 4491]
  expect reading(tab, "worst") == ["“MI” is too tight", "26.6 cm², where 35.8 cm² is typical"]
  expect reading(tab, "evenness")[0] == "48 of 100"
}

test "a stone with one gap has no worst pair" {
  expect reading(open_tab("/?phrase=AL"), "worst") == ["None", "Every gap has 63.8 cm²"]
}

test "the first pair of any name of three letters is flagged" {
  tab = open_tab("/?phrase={each("Eva", "Ida", "Ava", "Tom")}")
  expect middles(tab)[0] < drawn_x(tab, "g:has(> .flag)") < middles(tab)[1]
}

test "the help lists the keys, which do nothing to the stone while it's open" {
  tab = open_tab("/")
  tab.click(letter(3))
  tab.click("How to play")
  expect tab.has_text(css("dialog"), "Join to the next, or part")
  tab.press("j")
  tab.click("Back to the stone")
  expect tab.count(css("dialog")) == 0 and tab.is_disabled("Undo")
}

test "the help gives the ranks, and all of it shows on a laptop" {
  tab = open_tab("/")
  tab.click("How to play")
  expect tab.has_text(css("dialog"), "A master's work needs at least the master's score.")
  expect tab.has_text(css("dialog"), "a journeyman's from 70, or else an apprentice's.")
  expect is_inside(tab.bounding_box("Back to the stone"), tab.bounding_box(css("dialog")))
}

test "the whole bench shows on a laptop, with nothing to scroll to" {
  tab = open_tab(each("/", "/?phrase=Sic transit gloria mundi"))
  tab.resize(1366, 680)
  expect not tab.overflows_horizontally(css(".scene"))
  footer = tab.bounding_box(css(".tally"))
  expect footer.y + footer.height <= 680.0
}

test "on a phone, only a long stone scrolls sideways, and a finger drags a letter" {
  tab = open_tab("/")
  tab.resize(390, 800)
  expect not tab.overflows_horizontally(css("html"))
    and not tab.overflows_horizontally(css(".scene"))
  tab.finger_down(letter(7), 30.0, 30.0)
  tab.finger_move(letter(7), 10.0, 30.0)
  tab.finger_up()

  // 724 units are drawn in 390 pixels, so 20 pixels are 37 units.
  expect middles(tab)[7] == 565 - 37
  tab.click(role(:tab, "FESTINA LENTE"))
  expect not tab.overflows_horizontally(css("html")) and tab.overflows_horizontally(css(".scene"))
}

test "the page survives being used at random" {
  set_time_limit(120s)
  open_tab(each("/", "/?phrase=Q", "/?phrase=Hi / Q / Tom")).run_random_steps(60)
}

test "a gauge's bar rises for a wide gap, and hangs for a tight one" {
  tab = open_tab("/")
  bars = tab.bounding_boxes(css(".gauge rect"))
  (wide, tight, tightest, typical) = (bars[0], bars[1], bars[3], bars[6])
  expect (wide.y + wide.height).is_near(typical.y + typical.height, 0.1) and wide.y < typical.y
  expect tight.y.is_near(typical.y, 0.1) and tightest.height > tight.height > typical.height
}

// N's right upright is at 277 + 33, and E's is at 364 - 16.
test "the margins are drawn at the ends of the face, and a join is offered between its uprights" {
  tab = open_tab("/")
  expect tab.attribute(css(".margins"), "d") == "M0 -26V126M554 -26V126"
  (face, button) = (tab.bounding_box(css(".board")), tab.bounding_box("Join N and E"))
  units_across = (button.x + button.width / 2.0 - face.x) * 724.0 / face.width - 85.0
  expect units_across.is_near((310.0 + 348.0) / 2.0, 0.5)
}

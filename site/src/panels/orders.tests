import test_tabs { css, open_blank_tab, open_tab, role }
import ../helpers {
  is_warning, letter, middles, open_masters, pull_to, reading, spelled_lines, take_hold,
  type_phrase,
}

with test_tabs

test "another commission starts afresh, with nothing chosen and nothing to undo" {
  tab = open_tab("/")
  tab.click(role(:tab, "CONSTANTINE"))
  tab.press_in(letter(10), "left")
  tab.click(role(:tab, "VALENTINA"))
  expect spelled_lines(tab) == ["VALENTINA"]
  expect tab.is_disabled("Undo") and tab.is_disabled("Nudge left")
}

test "after the last commission, the next stone is the first" {
  tab = open_masters("FESTINA LENTE")
  tab.click("Carve it")
  tab.click("Next stone")
  expect spelled_lines(tab) == ["CORNELIA"]
}

test "after the player's own phrase, the next stone is the first, and YOURS keeps its score" {
  tab = open_masters("Ann / Tom")
  tab.click("Carve it")
  tab.click("Next stone")
  expect spelled_lines(tab) == ["CORNELIA"] and tab.texts(role(:tab))[5] == "YOURS 98"
}

test "typing a carved stone's own phrase sets it out again, with its Undo and its score" {
  tab = open_masters("CORNELIA")
  tab.press_in(letter(2), "left")
  tab.click("Carve it")
  type_phrase(tab, "Cornelia")
  expect tab.is_enabled("Carve it") and tab.is_enabled("Undo")
  expect tab.texts(role(:tab))[0] == "CORNELIA 92"
}

test "a typed phrase gets a stone, a tab and an address of its own" {
  tab = open_tab("/")
  type_phrase(tab, "  né 1927 ")
  expect spelled_lines(tab) == ["NEpoint1927"]
  expect tab.texts(css("[aria-selected=true]")) == ["YOURS"]
  expect tab.value("Your own phrase") == ""
  expect reading(tab, "fit")[0].ends_with("mm too long")
  friend = open_tab(tab.address(), browser: "friend")
  expect spelled_lines(friend) == spelled_lines(tab) and middles(friend) == middles(tab)
  tab.click(role(:tab, "CORNELIA"))
  tab.click(role(:tab, "YOURS"))
  expect spelled_lines(tab) == ["NEpoint1927"]
}

test "a name's stand-ins are on the stone, with no notice of anything left out" {
  tab = open_tab("/")
  type_phrase(tab, "Ŋəɔ\u{301} ħŧɛɓɗƙƴ")
  expect spelled_lines(tab) == ["NGAOpointHTEBDKY"] and tab.count(css(".notice")) == 0
}

// What YOURS opens, on a page that has just opened on a commission.
fn offered_in_new_tab() -> List<Text>? {
  tab = open_tab("/?phrase=CORNELIA")
  if tab.count(role(:tab)) == 5 { return none }
  tab.click(role(:tab, "YOURS"))
  spelled_lines(tab)
}

test "YOURS outlasts a reload, a commission's name and a phrase that's refused" {
  tab = open_tab("/")
  type_phrase(tab, "Margaret Hill")
  tab.press_in(letter(1), "s")
  type_phrase(tab, "Cornelia")
  type_phrase(tab, "石")
  tab.reload()
  expect spelled_lines(tab) == ["CORNELIA"]
  tab.click(role(:tab, "YOURS"))
  expect tab.address() == "/?phrase=MARGARET%20HILL"
  expect tab.name_of(letter(1)).starts_with("Letter 2, A, small")
}

test "a tab keeps its own phrase, and a new one offers the last that was typed or linked" {
  set_time_limit(120s)
  expect offered_in_new_tab() is none
  first = open_tab("/?phrase=Margaret Hill")
  margaret = spelled_lines(first)
  expect margaret == ["MARGARETpointHILL"] and offered_in_new_tab() == margaret
  type_phrase(open_tab("/"), "Ann")
  expect spelled_lines(first) == margaret and first.texts(css("[aria-selected=true]")) == ["YOURS"]
  expect offered_in_new_tab() == ["ANN"]

  // Neither choosing YOURS nor a move is typing.
  first.click(role(:tab, "VALENTINA"))
  first.click(role(:tab, "YOURS"))
  first.press_in(letter(0), "left")
  expect spelled_lines(first) == margaret and offered_in_new_tab() == ["ANN"]
  type_phrase(first, "Margaret Hill")
  expect offered_in_new_tab() == margaret
}

test "a saved phrase that couldn't have been the player's own isn't offered" {
  open_blank_tab().store(:local, "own-phrase", each(`"Cornelia"`, `"石"`, `{"Ann`))
  expect offered_in_new_tab() is none
  _ = open_tab("/?phrase=Ann")
  expect offered_in_new_tab() == ["ANN"]
}

test "a phrase that couldn't be saved goes with the next move, unless a later one was typed" {
  (tab, is_overtaken) = (open_tab("/"), each(false, true))
  tab.set_storage_full(true)
  type_phrase(tab, "Ann")
  tab.set_storage_full(false)
  if is_overtaken { _ = open_tab("/?phrase=Bo") }
  tab.press_in(letter(0), "left")
  expect not is_warning(tab) and offered_in_new_tab() == if is_overtaken { ["BO"] } else { ["ANN"] }
  type_phrase(tab, "Cy")
  expect offered_in_new_tab() == ["CY"]
}

// A Catalan ŀ has a point in it, and the Greek ano teleia is one.
test "work on a phrase that's typed with a hidden point is still there after a reload" {
  tab = open_tab("/")
  type_phrase(tab, each("Aŀ", "a \u{387} b"))
  tab.press_in(letter(0), "s")
  (spelled, set_at) = (spelled_lines(tab), middles(tab))
  tab.reload()
  expect spelled_lines(tab) == spelled and middles(tab) == set_at
}

test "typing a phrase doesn't work the shortcuts, and nor do the tabs' arrows" {
  tab = open_tab("/")
  tab.click(letter(3))
  tab.type("Your own phrase", "js")
  tab.press("left")
  expect tab.is_disabled("Undo")
  tab.press_in(role(:tab, "CORNELIA"), "right")
  expect spelled_lines(tab) == ["VALENTINA"] and tab.is_disabled("Undo")
}

test "a phrase that can't be carved is explained, and stays in the field to be mended" {
  tab = open_tab("/")
  type_phrase(tab, " ")
  expect tab.texts(css(".notice")) == ["Type a name or a few words first."]
  type_phrase(tab, "The quick brown fox jumps")
  expect tab.has_text(css(".notice"), "25 letters and spaces, and the longest stone takes 24")
  expect tab.value("Your own phrase") == "The quick brown fox jumps"
  expect spelled_lines(tab) == ["CORNELIA"]
  type_phrase(tab, "R&D (2)")
  expect spelled_lines(tab) == ["R&Dpoint2"]
  expect tab.has_text(css(".notice"), "no design for ( )")
}

test "a link to a phrase that can't be carved opens the first commission, and says why" {
  tab = open_tab("/?phrase=%E7%9F%B3")
  expect spelled_lines(tab) == ["CORNELIA"]
  expect tab.has_text(css(".notice"), "only the Latin alphabet")
}

test "the longest phrase can be squeezed from end to end" {
  set_time_limit(120s)
  tab = open_tab("/?phrase=Sic transit gloria mundi")
  start = take_hold(tab, 23)
  for step in 1..=30 { pull_to(tab, start - 15 * step) }
  tab.pointer_up()
  expect reading(tab, "fit") == ["Over a margin", "1533 mm, on a face of 1626"]
}

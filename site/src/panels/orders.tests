import test_tabs { BrowserTab, css, open_tab, role }
import ../helpers { letter, middles, pull_to, reading, take_hold }

with test_tabs

fn spelling(tab: BrowserTab) -> Text {
  labels = List.filled_by(tab.count(css(".handle")), i => tab.name_of(letter(i)))
  labels.map(label => label.cut_last(' ').1 else "").join(" ")
}

fn set_out(tab: BrowserTab, typed: Str) {
  tab.type("Your own phrase", typed)
  tab.press("enter")
}

test "another commission starts afresh, with nothing chosen and nothing to undo" {
  tab = open_tab("/")
  tab.click(role(:tab, "CONSTANTINE"))
  tab.press_in(letter(10), "left")
  tab.click(role(:tab, "VALENTINA"))
  expect spelling(tab) == "V A L E N T I N A"
  expect tab.is_disabled("Undo") and tab.is_disabled("Nudge left")
}

test "a typed phrase gets a stone, a tab and an address of its own" {
  tab = open_tab("/")
  set_out(tab, "  né 1927 ")
  expect spelling(tab) == "N E point 1 9 2 7"
  expect tab.texts(css("[aria-selected=true]")) == ["YOURS"]
  expect tab.value("Your own phrase") == ""
  expect reading(tab, "fit")[0].ends_with("mm too long")
  friend = open_tab(tab.address(), browser: "friend")
  expect spelling(friend) == spelling(tab) and middles(friend) == middles(tab)
  tab.click(role(:tab, "CORNELIA"))
  tab.click(role(:tab, "YOURS"))
  expect spelling(tab) == "N E point 1 9 2 7"
}

test "a name's stand-ins are on the stone, with no notice of anything left out" {
  tab = open_tab("/")
  set_out(tab, "Ŋəɔ\u{301} ħŧɛɓɗƙƴ")
  expect spelling(tab) == "N G A O point H T E B D K Y" and tab.count(css(".notice")) == 0
}

// A Catalan ŀ has a point in it, and the Greek ano teleia is one.
test "work on a phrase that's typed with a hidden point is still there after a reload" {
  tab = open_tab("/")
  set_out(tab, each("Aŀ", "a \u{387} b"))
  tab.press_in(letter(0), "s")
  (spelled, set_at) = (spelling(tab), middles(tab))
  tab.reload()
  expect spelling(tab) == spelled and middles(tab) == set_at
}

test "typing a phrase doesn't work the shortcuts, and nor do the tabs' arrows" {
  tab = open_tab("/")
  tab.click(letter(3))
  tab.type("Your own phrase", "js")
  tab.press("left")
  expect tab.is_disabled("Undo")
  tab.press_in(role(:tab, "CORNELIA"), "right")
  expect spelling(tab) == "V A L E N T I N A" and tab.is_disabled("Undo")
}

test "a phrase that can't be carved is explained, and stays in the field to be mended" {
  tab = open_tab("/")
  set_out(tab, " ")
  expect tab.texts(css(".notice")) == ["Type a name or a few words first."]
  set_out(tab, "The quick brown fox jumps")
  expect tab.has_text(css(".notice"), "25 letters and spaces, and the longest stone takes 24")
  expect tab.value("Your own phrase") == "The quick brown fox jumps"
  expect spelling(tab) == "C O R N E L I A"
  set_out(tab, "R&D (2)")
  expect spelling(tab) == "R & D point 2"
  expect tab.has_text(css(".notice"), "no design for ( )")
}

test "a link to a phrase that can't be carved opens the first commission, and says why" {
  tab = open_tab("/?phrase=%E7%9F%B3")
  expect spelling(tab) == "C O R N E L I A"
  expect tab.has_text(css(".notice"), "only the Latin alphabet")
}

test "the longest phrase can be squeezed from end to end" {
  set_time_limit(120s)
  tab = open_tab("/?phrase=Sic transit gloria mundi")
  start = take_hold(tab, 23)
  for step in 1..=30 { pull_to(tab, start - 15 * step) }
  tab.pointer_up()
  expect reading(tab, "fit") == ["Over a margin", "1533 mm, on a face of 1626"]
}

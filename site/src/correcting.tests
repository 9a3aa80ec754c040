// Typing a phrase again with one letter changed.
import test_tabs { BrowserTab, css, open_tab, role, wait }
import ./fixtures { commission_for }
import ./helpers {
  distances, is_warning, letter, open_masters, press_times, reading, setting_in, spelled_lines,
  type_phrase,
}
import ./rules/keeping { Ledger }

with test_tabs

fn notice(tab: BrowserTab) -> Text { tab.texts(css(".notice")).join("") }

fn is_first_draft(tab: BrowserTab, typed: Str) -> Bool {
  first_draft = commission_for(typed).first_draft
  setting_in(tab).map(line => line.map(((x, _)) => x))
      == first_draft.map(line => line.letters.map(it => it.x))
    and tab.count(css(".joined")) == 0
}

// CORNELIA, with its O small and its N and E joined.
fn open_worked() -> BrowserTab {
  tab = open_tab("/")
  tab.press_in(letter(1), "s")
  tab.press_in(letter(3), "j")
  tab
}

test "a memorial keeps its setting when its year is corrected" {
  set_time_limit(120s)
  tab = open_tab("/?phrase=Margaret Hill / 1931-2019 / Rest in peace")
  tab.press_in(letter(3), "s")
  tab.press_in(letter(9), "j")
  expect reading(tab, "fit")[1] == "1041, 530 and 940 mm, on a face of 923"

  type_phrase(tab, "Margaret Hill / 1931-2018 / Rest in peace")
  expect spelled_lines(tab)[1] == "1931hyphen2018"
  expect tab.name_of(letter(3)).contains("G, small") and tab.is_visible("Part H and I in line 1")
  expect reading(tab, "fit")[1] == "1041, 529 and 940 mm, on a face of 923"
  expect reading(tab, "evenness")[0] == "54 of 100"
  expect notice(tab) == "Corrected: 9 became 8 in line 2, and your setting was kept."
  expect tab.is_disabled("Undo") and tab.is_disabled("Redo") and tab.value("Your own phrase") == ""

  corrected = setting_in(tab)
  tab.reload()
  expect setting_in(tab) == corrected and tab.is_visible("Part H and I in line 1")
  tab.click("Start over")
  expect reading(tab, "fit")[1] == "1081, 543 and 940 mm, on a face of 923"
}

fn own_tab(tab: BrowserTab) -> Text { tab.texts(role(:tab))[5] }

test "a carved stone is corrected uncarved, and the old one keeps its setting and its score" {
  set_time_limit(120s)
  tab = open_masters("MARGARET HILL / 1931-2019 / REST IN PEACE")
  masters = setting_in(tab)
  tab.click("Carve it")
  expect own_tab(tab) == "YOURS 95"

  type_phrase(tab, "Margaret Hill / 1931-2018 / Rest in peace")
  expect tab.is_enabled("Carve it") and own_tab(tab) == "YOURS"
  expect reading(tab, "fit") == ["It fits", "913, 543 and 864 mm, on a face of 923"]
  expect reading(tab, "evenness")[0] == "93 of 100"

  type_phrase(tab, "Margaret Hill / 1937-2018 / Rest in peace")
  expect notice(tab).contains("1 became 7 in line 2") and reading(tab, "fit")[0] == "It fits"

  type_phrase(tab, "Margaret Hill / 1931-2019 / Rest in peace")
  expect setting_in(tab) == masters and own_tab(tab) == "YOURS 95"
}

test "a corrected letter is small like the old one, and the address and YOURS follow" {
  tab = open_worked()
  expect tab.name_of(letter(1)) == "Letter 2, O, small and middle"
  type_phrase(tab, "Carnelia 石")
  expect tab.name_of(letter(1)) == "Letter 2, A, small and middle"
  expect tab.is_visible("Part N and E") and reading(tab, "fit")[1] == "634 mm, on a face of 546"
  expect reading(tab, "evenness")[0] == "48 of 100"
  expect reading(tab, "worst")[0] == "“CA” is too wide"
  expect reading(tab, "worst")[1].starts_with("94.4 cm²")
  expect notice(tab)
    == "Corrected: O became A, and your setting was kept. The carver has no design for 石 and has left that out."
  expect tab.address() == "/?phrase=CARNELIA"

  other = open_tab("/")
  other.click(role(:tab, "YOURS"))
  expect setting_in(other) == setting_in(tab) and other.is_visible("Part N and E")
}

test "a correction says which join was lost" {
  tab = open_tab("/")
  tab.press_in(letter(3), "j")
  type_phrase(tab, "Corselia")
  expect notice(tab) == "Corrected: N became S, but the join with E was lost."
}

test "a correction says that other gaps changed, when the line is pushed in" {
  tab = open_tab("/?phrase=Catherine Watson")
  tab.press_in(letter(0), "left")
  type_phrase(tab, "Catherine Eatson")
  expect notice(tab) == "Corrected: W became E, but other gaps changed."
}

test "a correction says that other gaps changed, when one away from the new letter has to open" {
  tab = open_tab("/?phrase=Hanly")
  tab.press_in(letter(2), "j")
  press_times(tab, letter(4), "left", 30)
  expect distances(tab)[3] == 54
  type_phrase(tab, "Hatly")
  expect tab.is_visible("Part T and L") and distances(tab)[3] == 68
  expect notice(tab) == "Corrected: N became T, but other gaps changed."
}

test "a correction says that punctuation can't be small" {
  tab = open_tab("/")
  tab.press_in(letter(1), "s")
  type_phrase(tab, "C-rnelia")
  expect notice(tab)
    == "Corrected: O became the hyphen, but the hyphen can't be small, and other gaps changed."
}

test "a phrase that has a draft of its own opens with that" {
  tab = open_worked()
  cornelia = setting_in(tab)
  type_phrase(tab, "Carnelia 石")
  tab.click("Part N and E")
  type_phrase(tab, "Cornelia")
  expect setting_in(tab) == cornelia and tab.is_visible("Part N and E") and notice(tab) == ""
  type_phrase(tab, "Carnelia")
  expect tab.is_visible("Join N and E") and notice(tab) == ""
}

test "a letter added or dropped, two changed or another break is no correction" {
  (tab, typed) = (open_worked(), each("Cornelian", "Cornela", "Carnelio", "Cor / nelia"))
  type_phrase(tab, typed)
  expect is_first_draft(tab, typed) and notice(tab) == ""
}

test "a link is no correction, and the same phrase typed again stays as it stands" {
  tab = open_worked()
  worked = setting_in(tab)
  type_phrase(tab, "Cornélia")
  expect setting_in(tab) == worked and tab.is_enabled("Undo") and notice(tab) == ""
  tab.visit("/?phrase=CARNELIA")
  expect is_first_draft(tab, "Carnelia") and notice(tab) == ""
  expect reading(tab, "fit")[1] == "673 mm, on a face of 546"
}

test "a stone that's chosen from the row at the top is no correction" {
  tab = open_tab("/?phrase=Carnelia")
  tab.press_in(letter(1), "s")
  tab.click(role(:tab, "CORNELIA"))
  expect is_first_draft(tab, "Cornelia") and notice(tab) == ""
}

test "a stone that's back at its first draft has no setting to keep" {
  tab = open_tab("/")
  tab.press_in(letter(2), "left")
  tab.click("Undo")
  type_phrase(tab, "Carnelia")
  expect is_first_draft(tab, "Carnelia") and notice(tab) == ""
  expect reading(tab, "evenness")[0] == "59 of 100"
}

test "a word point can be corrected, and so can a commission's name be the correction" {
  tab = open_tab("/?phrase=Festina-Lente")
  tab.press_in(letter(4), "j")
  type_phrase(tab, "Festina Lente")
  expect notice(tab) == "Corrected: the hyphen became the point, and your setting was kept."
  expect tab.texts(css("[aria-selected=true]")) == ["FESTINA LENTE"]
  expect tab.is_visible("Part I and N")
}

test "a line that has to be pushed into sight comes back as it was" {
  tab = open_tab("/?phrase=William")
  tab.press_in(letter(3), "left")
  type_phrase(tab, "Jilliam")
  corrected = setting_in(tab)
  expect notice(tab).contains("W became J") and not is_first_draft(tab, "Jilliam")
  tab.reload()
  expect setting_in(tab) == corrected
}

fn saved_in(tab: BrowserTab) -> Ledger { Ledger.read(tab.stored(:local, "ledger") else "") }

test "a correction adds its own draft to what's saved, and changes nothing else" {
  tab = open_masters("CORNELIA")
  tab.click("Carve it")
  before = saved_in(tab)
  type_phrase(tab, "Carnelia")
  var after = saved_in(tab)
  expect after.drafts.swap_remove("CARNELIA") is not none
  expect after.drafts == before.drafts and after.best_scores == before.best_scores
}

test "a correction doesn't replace another tab's draft, even if that's the first draft again" {
  (tab, other) = (open_worked(), open_tab("/?phrase=Carnelia"))
  other.press_in(letter(0), "left")
  other.click("Undo")
  type_phrase(tab, "Carnelia")
  expect is_first_draft(tab, "Carnelia") and is_first_draft(other, "Carnelia") and notice(tab) == ""
}

test "a correction doesn't replace a saved draft that's set aside" {
  tab = open_worked()
  saved = (tab.stored(:local, "ledger") else "").replace(`"drafts":{`, `"drafts":{"CARNELIA":[],`)
  tab.store(:local, "ledger", saved)
  type_phrase(tab, "Carnelia")
  expect is_first_draft(tab, "Carnelia") and notice(tab) == ""
  expect tab.stored(:local, "ledger") == saved
}

test "another tab that has the new stone open takes up the correction" {
  (tab, other) = (open_worked(), open_tab("/?phrase=Carnelia"))
  type_phrase(tab, "Carnelia")
  expect setting_in(other) == setting_in(tab) and other.is_visible("Part N and E")
  expect notice(tab).starts_with("Corrected")
}

test "a correction that couldn't be saved stays on the bench, and goes with the next move" {
  tab = open_worked()
  tab.set_storage_full(true)
  type_phrase(tab, "Carnelia")
  corrected = setting_in(tab)
  expect is_warning(tab) and tab.is_visible("Part N and E")
  tab.set_storage_full(false)
  tab.click(role(:tab, "VALENTINA"))
  tab.press_in(letter(0), "left")
  tab.visit("/?phrase=Carnelia")
  expect setting_in(tab) == corrected
}

test "a correction that couldn't be saved gives way to any draft that another tab saves first" {
  (tab, other) = (open_worked(), open_tab("/?phrase=Carnelia"))
  other.set_storage_full(true)
  other.press_in(letter(5), "s")
  theirs = setting_in(other)
  wait(1s)
  type_phrase(tab, "Carnelia")
  expect notice(tab).starts_with("Corrected") and is_warning(tab)
  tab.set_storage_full(false)
  for saver in [other, tab] {
    saver.click(role(:tab, "VALENTINA"))
    saver.press_in(letter(0), "left")
  }

  tab.visit("/?phrase=Carnelia")
  expect setting_in(tab) == theirs
}

test "the help mentions corrections" {
  tab = open_tab("/")
  tab.click("How to play")
  expect tab.has_text(css("dialog"), "A correction keeps your setting.")
}

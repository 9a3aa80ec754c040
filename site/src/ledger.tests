import test_tabs { open_blank_tab, open_tab, role, wait }
import ./helpers { is_warning, letter, middles, open_masters, pull_to, reading, take_hold }

with test_tabs

test "each commission is as it was left, after a switch or a reload" {
  tab = open_tab("/")
  tab.click("Join N and E")
  tab.press_in(letter(1), "s")
  tab.press("left")
  tab.press("left")
  cornelia = middles(tab)
  tab.click(role(:tab, "VALENTINA"))
  tab.click("Join N and T")
  tab.click("Join I and N")
  tab.click("Undo")
  tab.reload()
  expect tab.is_visible("Part N and T") and tab.is_visible("Join I and N")
  tab.visit("/")
  expect middles(tab) == cornelia and tab.name_of(letter(1)) == "Letter 2, O, small and middle"
}

test "two tabs on different stones don't erase each other's work" {
  (one, other) = (open_tab("/"), open_tab("/?phrase=valentina"))
  one.click("Join N and E")
  other.click("Join N and T")
  one.reload()
  other.reload()
  expect one.is_visible("Part N and E") and other.is_visible("Part N and T")
}

test "a click in an older tab on the same stone doesn't erase the newer one's work" {
  (newer, older) = (open_tab("/"), open_tab("/"))
  newer.click("Join N and E")
  older.click(letter(2))
  newer.reload()
  expect newer.is_visible("Part N and E")
}

test "a tab takes up another's work on the same stone, and can't undo it" {
  (one, other) = (open_tab("/"), open_tab("/"))
  other.press_in(letter(0), "left")
  one.click("Join N and E")
  expect other.is_visible("Part N and E") and other.is_disabled("Undo")
  other.press_in(letter(1), "s")
  one.reload()
  expect one.is_visible("Part N and E")
    and one.name_of(letter(1)) == "Letter 2, O, small and middle"
}

test "a drag is kept if another stone is opened before it ends" {
  tab = open_tab("/")
  start = take_hold(tab, 4)
  pull_to(tab, start + 6)
  tab.press_in(role(:tab, "CORNELIA"), "right")
  tab.pointer_up()
  tab.click(role(:tab, "CORNELIA"))
  expect middles(tab)[4] == start + 6
}

test "a saved draft whose letters overlap is set aside" {
  fresh = middles(open_tab("/?phrase=ON", browser: "fresh"))
  tab = open_blank_tab()
  place = `{"x":50,"form":"full","is_joined":false}`
  saved = `{"drafts":{"ON":[` + "{place},{place}" + "]}}"
  tab.store(:local, "ledger", saved)
  tab.visit("/?phrase=ON")
  expect middles(tab) == fresh
  expect tab.stored(:local, "ledger") == saved
}

test "a draft or a score that can't be read costs only itself" {
  first_draft = middles(open_tab("/?phrase=ON", browser: "fresh"))
  tab = open_masters("CORNELIA")
  cornelia = middles(tab)
  tab.click("Carve it")
  damaged = (tab.stored(:local, "ledger") else "")
    .replace(`"drafts":{`, `"drafts":{"ON":[{"x":50,"form":"huge","is_joined":false}],`)
    .replace(`"best_scores":{`, `"best_scores":{"VALENTINA":"high",`)
  expect damaged.contains("huge") and damaged.contains(`"VALENTINA":"high"`)
  tab.store(:local, "ledger", damaged)
  tab.reload()
  expect middles(tab) == cornelia and reading(tab, "fit")[1].ends_with("on a face of 554")
  expect tab.texts(role(:tab))[..2] == ["CORNELIA 94", "VALENTINA"]
  tab.visit("/?phrase=ON")
  expect middles(tab) == first_draft

  tab.click(role(:tab, "VALENTINA"))
  tab.press_in(letter(0), "left")
  valentina = middles(tab)
  tab.reload()
  expect middles(tab) == valentina
  tab.click(role(:tab, "CORNELIA 94"))
  expect middles(tab) == cornelia
}

test "if the saved text can't be read at all, the page starts afresh and saves again" {
  first_draft = middles(open_tab("/", browser: "fresh"))
  tab = open_blank_tab()
  tab.store(:local, "ledger", each("", "null", "[1]", `{"drafts":{"CORNELIA":[{"x":`))
  tab.visit("/")
  expect middles(tab) == first_draft
  tab.click("Join N and E")
  tab.reload()
  expect tab.is_visible("Part N and E")
}

test "the letters can still be moved when nothing can be saved" {
  tab = open_tab("/")
  tab.set_storage_full(true)
  tab.click("Join N and E")
  expect tab.is_visible("Part N and E")
}

test "work that couldn't be saved stays on the bench when another tab saves" {
  (one, other) = (open_tab("/"), open_tab("/?phrase=valentina"))
  one.press_in(letter(0), "left")
  one.set_storage_full(true)
  one.click("Join N and E")
  one.set_storage_full(false)
  other.click("Join N and T")
  expect one.is_visible("Part N and E")
}

test "once there's room, a tab's next move saves its stone, though another tab saved first" {
  (one, other) = (open_tab("/"), open_tab("/?phrase=valentina"))
  one.press_in(letter(0), "left")
  one.set_storage_full(true)
  one.click("Join N and E")
  expect is_warning(one)
  one.set_storage_full(false)
  other.click("Join N and T")
  one.press_in(letter(1), "s")
  expect not is_warning(one)
  one.reload()
  other.reload()
  expect one.is_visible("Part N and E") and other.is_visible("Part N and T")
  expect one.name_of(letter(1)) == "Letter 2, O, small and middle"
}

test "a score and a draft that couldn't be saved go with the next save, on any stone" {
  (one, other) = (open_masters("CORNELIA"), open_tab("/?phrase=cleopatra"))
  one.set_storage_full(true)
  one.click("Carve it")
  one.click(role(:tab, "VALENTINA"))
  one.click("Join N and T")
  one.set_storage_full(false)
  other.press_in(letter(0), "left")
  one.click(role(:tab, "CONSTANTINE"))
  one.press_in(letter(0), "left")
  other.visit("/?phrase=valentina")
  expect other.is_visible("Part N and T") and other.texts(role(:tab))[0] == "CORNELIA 94"
}

test "a move that couldn't be saved gives way to another tab's later move on that stone" {
  (one, other) = (open_tab("/"), open_tab("/"))
  one.set_storage_full(true)
  one.click("Join N and E")
  one.set_storage_full(false)
  other.press_in(letter(1), "s")
  expect middles(one) == middles(other) and one.is_visible("Join N and E")
}

test "if neither tab could save its move on a stone, the later move wins, whichever saves first" {
  tabs = [open_tab("/"), open_tab("/")]
  tabs[0].set_storage_full(true)
  tabs[0].click("Join N and E")
  wait(1s)
  tabs[1].press_in(letter(1), "s")
  later = middles(tabs[1])
  expect tabs.all(is_warning)
  tabs[0].set_storage_full(false)
  for i in each([0, 1], [1, 0]) {
    tabs[i].click(role(:tab, "VALENTINA"))
    tabs[i].press_in(letter(0), "left")
  }

  tabs[0].visit("/")
  expect middles(tabs[0]) == later and tabs[0].is_visible("Join N and E")
}

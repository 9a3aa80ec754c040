import test_tabs { open_blank_tab, open_tab, role }
import ./helpers { letter, middles }

with test_tabs

test "each commission is as it was left, after a switch or a reload" {
  tab = open_tab("/")
  tab.click("Join N and E")
  tab.press_in(letter(1), "s")
  tab.press("left")
  tab.press("left")
  cornelia = middles(tab)
  tab.click(role(:tab, "VALENTINA"))
  tab.click("Join N and T")
  tab.click("Join I and N")
  tab.click("Undo")
  tab.reload()
  expect tab.is_visible("Part N and T") and tab.is_visible("Join I and N")
  tab.visit("/")
  expect middles(tab) == cornelia and tab.name_of(letter(1)) == "Letter 2, O, small and middle"
}

test "two tabs on different stones don't erase each other's work" {
  (one, other) = (open_tab("/"), open_tab("/?phrase=valentina"))
  one.click("Join N and E")
  other.click("Join N and T")
  one.reload()
  other.reload()
  expect one.is_visible("Part N and E") and other.is_visible("Part N and T")
}

test "a saved draft whose letters overlap is set aside" {
  fresh = middles(open_tab("/?phrase=ON", browser: "fresh"))
  tab = open_blank_tab()
  place = `{"x":50,"form":"full","is_joined":false}`
  tab.store(:local, "ledger", `{"drafts":{"ON":[` + "{place},{place}" + "]}}")
  tab.visit("/?phrase=ON")
  expect middles(tab) == fresh
}

test "the letters can still be moved when nothing can be saved" {
  tab = open_tab("/")
  tab.set_storage_full(true)
  tab.click("Join N and E")
  expect tab.is_visible("Part N and E")
}

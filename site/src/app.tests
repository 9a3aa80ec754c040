import test_tabs { css, open_tab }

with test_tabs

test "the page opens on a name that hangs off both ends of its stone, with moss in each gap" {
  tab = open_tab("/")
  expect tab.count(css(".letter")) == 8
  expect tab.count(css(".letter.off-stone")) == 2
  expect tab.count(css(".moss")) == 7
}

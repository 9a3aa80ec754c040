import test_tabs { css, open_tab }
import ../helpers { letter, press_times, reading }

with test_tabs

test "a low flag flies away from a tall I, and one in the sky has no need to" {
  (phrase, line, side) = each(("Nn / Nn / Oin", 2, "-25"), ("Nnoin", 0, "25"))
  tab = open_tab("/?phrase={phrase}")
  the_i = letter(if line == 0 { 3 } else { 1 }, line: line)
  press_times(tab, the_i, "shift+right", 15)
  expect reading(tab, "worst")[0].starts_with("“OI”")
    and tab.attribute(css(".flag text"), "x") == "25"
  tab.press("j")
  expect reading(tab, "worst")[0].starts_with("“OI”")
    and tab.attribute(css(".flag text"), "x") == side
}

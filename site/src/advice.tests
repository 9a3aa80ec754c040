import test_tabs { BrowserTab, css, open_tab }
import ./helpers { drag_letter, drawn_areas, letter }
import ./rules/commission { commission_for }
import ./rules/moves { after }

with test_tabs

fn said(tab: BrowserTab) -> Text { tab.texts(css(".advice")).join("") }

test "the advice follows the work, from too long to fitting" {
  tab = open_tab("/?phrase=HILO")
  expect said(tab).starts_with("It's too long for the stone.") and said(tab).contains("join")
  tab.click("Join H and I")
  expect not said(tab).contains("join")
  tab.double_click(letter(3))
  drag_letter(tab, 3, -150)
  expect said(tab) == "It's short enough now. Slide the red letters inside the margins."
  tab.click("Bring the rest")
  drag_letter(tab, 0, 200)
  expect drawn_areas(tab)[0] > drawn_areas(tab)[1]
  expect said(tab) == "It fits. Now even out the moss: there's too much between I and L."
}

test "the advice calls a tight gap too little" {
  job = commission_for("Cornelia")
  letters = after(job.masters, [:slide_rest(2, -15)], stone: job.stone).letters
  expect next_step(job, letters, Survey.of(letters))
    == "It fits. Now even out the moss: there's too little between O and R."
}

test "each hint chooses its letter, and following them ends at the master's tucks and joins" {
  tab = open_tab("/")
  tab.press_in(letter(2), "s")
  tab.click("Hint")
  expect said(tab) == "The master would keep this R at full size."
  tab.click("Restore")
  tab.click("Hint")
  expect said(tab).starts_with("The master would make this O small, set it halfway up")
  tab.click("Make small")
  tab.click("Hint")
  expect said(tab) == "The master would join N and E, with the button under them."
  tab.click("Join N and E")
  tab.click("Hint")
  expect said(tab) == "The rest is sliding. The master leaves about 39.2 cm² of moss in each gap."
}

test "after a hint about a join, J works on the pair that the hint names" {
  tab = open_tab("/")
  tab.press_in(letter(1), "s")
  tab.press_in("Hint", "enter")
  expect said(tab).starts_with("The master would join N and E")
  tab.press("j")
  expect tab.is_visible("Part N and E")
}

import random
import test_tabs { css, open_tab }
import ./fixtures { after, commission_for }
import ./helpers { drag_letter, drawn_areas, follow_by_keys, letter, open_masters, said }
import ./wording { label_of }

with test_tabs

test "the advice follows the work, from too long to fitting" {
  tab = open_tab("/?phrase=HILO")
  expect said(tab).starts_with("It's too long for the stone.") and said(tab).contains("join")
  tab.click("Join H and I")
  expect not said(tab).contains("join")
  tab.double_click(letter(3))
  drag_letter(tab, 3, -150)
  expect said(tab) == "It's short enough now. Slide the red letters inside the margins."
  tab.click("Bring the rest")
  drag_letter(tab, 0, 200)
  expect drawn_areas(tab)[0] > drawn_areas(tab)[1]
  expect said(tab) == "It fits. Now even out the moss: there's too much between I and L."
}

test "the advice calls a tight gap too little" {
  job = commission_for("Cornelia")
  line = after(job.masters[0], [:slide_rest(2, -15)], stone: job.stone)
  expect next_step(job, [line], Survey.of([line]))
    == "It fits. Now even out the moss: there's too little between O and R."
}

test "each hint chooses its letter, and following them ends at the master's tucks and joins" {
  tab = open_tab("/")
  tab.press_in(letter(2), "s")
  tab.click("Hint")
  expect said(tab) == "The master would keep this R at full size."
  tab.click("Restore")
  tab.click("Hint")
  expect said(tab).starts_with("The master would make this O small, set it halfway up")
  tab.click("Make small")
  tab.click("Hint")
  expect said(tab) == "The master would join N and E, with the button under them."
  tab.click("Join N and E")
  tab.click("Hint")
  expect said(tab) == "The rest is sliding. The master leaves about 39.2 cm² of moss in each gap."
}

test "a hint on a stone with no gaps has nothing to change" {
  tab = open_tab("/?phrase=Q")
  tab.click("Hint")
  expect said(tab) == "There's nothing more that the master would change."
}

test "the last hint on a stone of several lines gives one area for all of them" {
  tab = open_masters("Ann / Tom")
  tab.click("Hint")
  expect said(tab)
    == "The rest is sliding. The master leaves about 36.1 cm² of moss in each gap of every line."
}

test "after a hint about a join, J works on the pair that the hint names" {
  tab = open_tab("/")
  tab.press_in(letter(1), "s")
  tab.press_in("Hint", "enter")
  expect said(tab).starts_with("The master would join N and E")
  tab.press("j")
  expect tab.is_visible("Part N and E")
}

test "from any line, following each hint by keyboard ends at the master's tucks and joins" {
  set_time_limit(120s)
  phrase = each("Valentina", "Minimum", "Thin cloth")
  (tab, model) = (open_tab("/?phrase={phrase}"), commission_for(phrase).masters[0].letters)
  var rng = random.new(phrase.size)
  for _ in model {
    tab.press_in(letter(rng.below(model.size)), ["j", "j", "s"][rng.below(3)])
  }

  // No letter needs more than one hint to undo something, and one to do something.
  for _ in 0..=2 * model.size {
    tab.press_in("Hint", "enter")
    if said(tab).starts_with("The rest is sliding") { break }
    follow_by_keys(tab, said(tab))
    expect tab.count(css(".notice")) == 0
  }

  expect said(tab).starts_with("The rest is sliding")
  expect tab.count(css(".join.joined")) == model.count(it => it.is_joined)
  for i, it in model {
    expect tab.name_of(letter(i)) == label_of(it, Position { line: 0, index: i }, 1)
  }
}

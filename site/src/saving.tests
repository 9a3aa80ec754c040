import random
import test_tabs { BrowserTab, css, open_tab, role, wait }
import ./helpers {
  Setting, is_warning, letter, middles, open_masters, pull_to, reading, setting_in, take_hold,
}

with test_tabs

const stones: List<Text> = ["CORNELIA", "VALENTINA"]

type Step =
  | nudge
  | resize
  | join
  | drag
  | undo
  | redo
  | drag_and_leave
  | drag_and_give_up
  | click
  | carve
  | leave
  | reload

fn stone_in(tab: BrowserTab) -> Text { tab.texts(css("[aria-selected=true]"))[0].cut(' ').0 }

fn is_carved(tab: BrowserTab) -> Bool { tab.count(css("#weathered")) == 1 }

fn open_other_stone(tab: BrowserTab) {
  tab.press_in(
    css("[aria-selected=true]"),
    if stone_in(tab) == stones[0] { "right" } else { "left" },
  )
}

// Gives the setting that the player made, if the step makes one.
fn take_step(tab: BrowserTab, step: Step, index: Int) -> Setting? {
  if step is :drag | :drag_and_leave | :drag_and_give_up { pull_to(tab, take_hold(tab, index) - 9) }
  dragged = if step == :drag_and_leave { some(setting_in(tab)) } else { none }
  match step {
    :nudge => tab.press_in(letter(index), "left")
    :resize => tab.press_in(letter(index), "s")
    :join => tab.press_in(letter(index), "j")
    :drag => {}
    :undo => tab.press("ctrl+z")
    :redo => tab.press("ctrl+shift+z")
    :drag_and_leave | :leave => open_other_stone(tab)
    :drag_and_give_up => tab.press("escape")
    :click => tab.click(letter(index))
    :carve => if tab.is_enabled("Carve it") { tab.press_in("Carve it", "enter") }
    :reload => tab.reload()
  }

  if step is :drag | :drag_and_leave | :drag_and_give_up { tab.pointer_up() }
  if step is :nudge | :resize | :join | :drag | :undo | :redo { setting_in(tab) } else { dragged }
}

test "whatever is done in two tabs, each shows its stone as it was last set, in either" {
  set_time_limit(120s)
  var rng = random.new(each(0..4))
  tabs = [open_masters(stones[0]), open_tab("/?phrase={stones[1]}")]
  var last_set = Map.of(tabs, tab => (stone_in(tab), setting_in(tab)))
  open_other_stone(tabs[1])

  var steps = Step.all.list() + Step.all.list()
  rng.shuffle(edit steps)
  for step in steps {
    tab = tabs[rng.below(2)]
    stone = stone_in(tab)
    if is_carved(tab) {
      tab.press_in("Set it again", "enter")
    } else if take_step(tab, step, rng.below(8)) is some(setting) {
      last_set[stone] = setting
    }

    for open in tabs {
      if not is_carved(open) { expect last_set.get(stone_in(open)) == setting_in(open) }
    }
  }
}

// A move or a carving. `holder` is the only tab that knows of it, until it has been saved.
data Deed { stone: Text, holder: Int?, setting: List<Int>? = none, score: Int? = none }

// Of the deeds that it can know of, a tab shows the latest setting and the best score.
fn check_against(deeds: [Deed], tab: BrowserTab, number: Int) {
  known = deeds.filter(deed => deed.holder is none or deed.holder == number)
  shown = stone_in(tab)
  expect known.filter(deed => deed.stone == shown).filter_map(deed => deed.setting).last()
    == middles(tab)
  for i, stone in stones {
    best = known.filter(deed => deed.stone == stone).filter_map(deed => deed.score).max()
    expect tab.texts(role(:tab))[i] == if best is some(score) { "{stone} {score}" } else { stone }
  }
}

test "whichever saves fail in two tabs, the next one with room saves all that's still the latest" {
  set_time_limit(120s)
  var rng = random.new(each(0..4))
  tabs = [open_masters(stones[0]), open_tab("/?phrase={stones[1]}")]
  var deeds = tabs.map(tab => Deed { stone: stone_in(tab), holder: none, setting: middles(tab) })
  var steps: List<Step> = [:carve, :carve, :reload]
  steps += List.filled(7, Step.leave) + List.filled(14, Step.nudge)
  rng.shuffle(edit steps)

  for step in steps {
    (number, is_full) = (rng.below(2), rng.below(2) == 0)
    tab = tabs[number]
    (stone, before, count) = (stone_in(tab), middles(tab), deeds.size)
    wait(1s)
    tab.set_storage_full(is_full)
    _ = take_step(tab, step, 1 + rng.below(7))
    if step == :reload { deeds.retain(deed => deed.holder != number) }
    if step == :nudge and middles(tab) != before {
      deeds.push(Deed { stone, holder: number, setting: middles(tab) })
    }

    if is_carved(tab) {
      score = reading(tab, "evenness")[0].cut(' ').0.to_int()
      deeds.push(Deed { stone, holder: number, score })
      tab.press_in("Set it again", "enter")
    }

    if deeds.size > count {
      expect is_warning(tab) == is_full
      for edit deed in deeds {
        if deed.holder == number and not is_full { deed.holder = none }
      }
    }

    for i, open in tabs { check_against(deeds, open, i) }
  }
}

import json
import random
import test_tabs { BrowserTab, open_blank_tab, role }
import ./fixtures { commission_for }
import ./helpers { letter, middles }
import ./rules/commission { Commission, order_book }
import ./rules/tracing { trace_of }

with test_tabs

// Each is good JSON, and is neither a draft nor a score.
const unreadable: List<Text> = [
  `"high"`,
  `101`,
  `-1`,
  `9.5e999`,
  `{"x":1,"x":2}`,
  `[null]`,
  `[{"x":50,"form":"huge","is_joined":false}]`,
  `[{"x":5000000000,"form":"full","is_joined":false}]`,
  `[{"form":"full"}]`,
  `["\ud800"]`,
  "[".repeat(300) + "]".repeat(300),
]

// What's saved of one stone is the master's setting and a score, either of which may be damaged.
data Entry { job: Commission, score: Int, bad_draft: Text? = none, bad_score: Text? = none }

fn ledger_text(entries: [Entry]) -> Text {
  drafts = entries.map(entry => {
    "\"{entry.job.title}\":{entry.bad_draft else json.encode(trace_of(entry.job.masters))}"
  })

  scores = entries.map(entry => "\"{entry.job.title}\":{entry.bad_score else "{entry.score}"}")
  "\{\"drafts\":\{{drafts.join(",")}},\"best_scores\":\{{scores.join(",")}}}"
}

fn check_stones(tab: BrowserTab, entries: [Entry]) {
  for entry in entries {
    job = entry.job
    tab.click(
      role(:tab, if entry.bad_score is none { "{job.title} {entry.score}" } else { job.title })
    )
    lines = if entry.bad_draft is none { job.masters } else { job.first_draft }
    expect middles(tab) == lines[0].letters.map(it => it.x)
  }
}

test "whichever entries are damaged, and however, the rest open as they were and outlast a save" {
  set_time_limit(120s)
  kind = each(0..unreadable.size)
  var rng = random.new(kind)
  var entries =
    order_book[..3].map(title => Entry { job: commission_for(title), score: rng.below(101) })
  rng.shuffle(edit entries)
  entries[rng.below(3)].bad_draft = unreadable[kind]
  entries[rng.below(3)].bad_score = unreadable[(kind + 1) % unreadable.size]

  // The damage is there before the page opens, or comes while it's open.
  tab = open_blank_tab()
  if kind % 2 == 0 { tab.visit("/") }
  tab.store(:local, "ledger", ledger_text(entries))
  if kind % 2 == 1 { tab.visit("/") }
  check_stones(tab, entries)

  tab.click(role(:tab, order_book[3]))
  tab.press_in(letter(0), "left")
  moved = middles(tab)
  tab.reload()
  expect middles(tab) == moved
  check_stones(tab, entries)
}

// A browser gives a site about five million characters.
test "damage that's too large to keep a copy of doesn't stop later saves" {
  junk = "x".repeat(3_000_000)
  tab = open_blank_tab()
  tab.store(
    :local,
    "ledger",
    if each(true, false) { junk } else { `{"drafts":{"A":"` + junk + `"}}` },
  )
  tab.visit("/")
  tab.click("Join N and E")
  tab.reload()
  expect tab.is_visible("Part N and E")
}

test "damage that's too large to keep a copy of doesn't stop YOURS from being saved" {
  tab = open_blank_tab()
  tab.store(:local, "own-phrase", "x".repeat(3_000_000))
  tab.visit("/?phrase=Ann")
  tab.visit("/")
  expect tab.is_visible(role(:tab, "YOURS"))
}

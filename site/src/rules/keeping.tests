test "a part of the ledger that's missing, or isn't an object, costs only itself" {
  expect Ledger.read(`{"drafts":7,"best_scores":{"ON":80}}`).best_scores.get("ON") == 80
  expect Ledger.read(`{"drafts":{"ON":[],"NO":7}}`).drafts.keys() == ["ON"]
}

test "a damaged entry doesn't hide a good one of the same name" {
  entries = each(`"ON":"high","ON":80`, `"ON":80,"ON":"high"`)
  expect Ledger.read("\{\"best_scores\":\{{entries}}}").best_scores.get("ON") == 80
}

test "any ledger reads back as it was saved, with or without a damaged entry" (ledger: Ledger) {
  text = json.encode(ledger)
  expect Ledger.read(text) == ledger
  damaged = if ledger.drafts.is_empty() { `"?":7` } else { `"?":7,` }
  expect Ledger.read(text.replace(`{"drafts":{`, `{"drafts":{` + damaged)) == ledger
}

fn at(x: i32) -> List<Place> { [Place { x, form: :full, is_joined: false }] }

// What a tab would save after moving ON to `x`, at that second.
fn after_move(before: Ledger, x: i32, second: i32) -> Ledger {
  var tab = Keeping(before)
  tab.keep_draft("ON", at(x), Moment.from_seconds(second))
  tab.whole()
}

test "a move replaces the draft that it was made from, even if the clock has been set back" {
  saved = after_move(Ledger {}, 1, 900)
  var tab = Keeping(saved)
  tab.keep_draft("ON", at(2), Moment.from_seconds(5))
  tab.catch_up(Ledger { ..saved, best_scores: Map.of(["NO"], title => (title, 70)) })
  expect tab.whole().drafts.get("ON") == at(2) and tab.whole().best_scores.get("NO") == 70
}

test "an unsaved move gives way to one that's saved since, unless that was made before it" {
  saved = after_move(Ledger {}, 1, 0)
  (newest, winner) = each(
    (after_move(saved, 3, 4), at(2)),
    (after_move(saved, 3, 5), at(3)),
    (after_move(saved, 1, 6), at(1)),
    (Ledger { ..after_move(saved, 3, 4), moved_at: Map() }, at(3)),
    (Ledger {}, at(2)),
  )
  var tab = Keeping(saved)
  tab.keep_draft("ON", at(2), Moment.from_seconds(5))
  tab.catch_up(newest)
  expect tab.draft("ON") == winner
}

test "a time that can't be read doesn't cost its draft" {
  expect Ledger.read(`{"drafts":{"ON":[]},"moved_at":{"ON":"soon"}}`).drafts.keys() == ["ON"]
}

test "a correction is kept only for a stone that has no draft, saved or not" {
  (fresh, now) = (Keeping(Ledger {}), Moment.from_seconds(5))
  var moved = copy fresh
  moved.keep_draft("ON", at(1), now)
  var tab = each(moved, Keeping(moved.whole()))
  expect not tab.keep_correction("ON", at(2), now) and tab.keep_correction("IN", at(3), now)
  expect tab.whole().drafts.get("ON") == at(1) and tab.whole().drafts.get("IN") == at(3)
}

test "an unsaved correction gives way even to an earlier move, unless it has been moved itself" {
  var tab = Keeping(Ledger {})
  expect tab.keep_correction("ON", at(2), Moment.from_seconds(5))
  is_moved = each(false, true)
  if is_moved { tab.keep_draft("ON", at(3), Moment.from_seconds(6)) }
  tab.catch_up(after_move(Ledger {}, 1, 4))
  expect tab.whole().drafts.get("ON") == if is_moved { at(3) } else { at(1) }
}

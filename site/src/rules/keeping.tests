test "a part of the ledger that's missing, or isn't an object, costs only itself" {
  expect Ledger.read(`{"drafts":7,"best_scores":{"ON":80}}`)?.best_scores.get("ON") == 80
  expect Ledger.read(`{"drafts":{"ON":[],"NO":7}}`)?.drafts.keys() == ["ON"]
}

test "a damaged entry doesn't hide a good one of the same name" {
  entries = each(`"ON":"high","ON":80`, `"ON":80,"ON":"high"`)
  expect Ledger.read("\{\"best_scores\":\{{entries}}}")?.best_scores.get("ON") == 80
}

test "any ledger reads back as it was saved, with or without a damaged entry" (ledger: Ledger) {
  text = json.encode(ledger)
  expect Ledger.read(text) == ledger
  damaged = if ledger.drafts.is_empty() { `"?":7` } else { `"?":7,` }
  expect Ledger.read(text.replace(`{"drafts":{`, `{"drafts":{` + damaged)) == ledger
}

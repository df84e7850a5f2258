import ./fixtures { small_county, tie }

test "a room that was surveyed twice leaves the surveyed total, but the promise stays" {
  var ledger = small_county()
  expect (ledger.promised(), ledger.surveyed()) == (1000, 690)
  _ = ledger.decide(tie(["P1", "S1"], repeats: ["P2", "S2"]))
  expect (ledger.promised(), ledger.surveyed()) == (1000, 360)
}

test "a row can't be tied to two sites" {
  var ledger = small_county()
  _ = ledger.decide(tie(["P1", "S1"]))
  expect ledger.decide(tie(["P2", "S1"])) fails Refusal.already_decided
}

test "a match needs a row, and a repeat needs a row to repeat" {
  var ledger = small_county()
  expect ledger.decide(tie([])) fails Refusal.no_rows
  expect ledger.decide(tie(["P9"])) fails Refusal.no_rows
  expect ledger.decide(tie(["S1"], repeats: ["P1"])) fails Refusal.nothing_counts
  expect ledger.decide(tie(["P1"], repeats: ["S1"])) fails Refusal.nothing_counts
}

test "a decision makes the site that its preview showed" {
  var ledger = small_county()
  chosen = tie(["S1", "P1"], repeats: ["P2"])
  preview = ledger.preview(chosen)
  _ = ledger.decide(chosen)
  expect ledger.sites() == [preview]
}

test "undoing a match twice doesn't undo the one that was made since" {
  var ledger = small_county()
  kept = ledger.decide(tie(["P3", "S3"]))
  undone = ledger.decide(tie(["P1", "S1"]))
  ledger.undo(undone)
  later = ledger.decide(tie(["P1", "S2"]))
  ledger.undo(undone)
  expect ledger.sites().map(site => site.id) == [later, kept]
}

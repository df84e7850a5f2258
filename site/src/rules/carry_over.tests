import ./fixtures { plan_row, small_county, survey_row, tie }

fn decided_county() -> Ledger {
  var ledger = small_county()
  _ = ledger.decide(tie(["P1", "S1"], repeats: ["P2", "S2"]))
  _ = ledger.decide(tie(["P3", "S3"]))
  ledger
}

fn summary(ledger: Ledger) -> List<Text> {
  ledger.sites()
    .map(site => site.entries.map(entry => "{entry.row.id} {entry.role.name}").join(", "))
}

test "decisions follow their rows to other lines" {
  moved = small_county().rows().map(row => Row { ..row, id: "{row.id}0" })
  expect summary(carry_over(decided_county(), moved))
    == ["P30 counts, S30 counts", "P10 counts, P20 repeat, S10 counts, S20 repeat"]
}

test "a site is reopened if one of its rows changes, and a new row is undecided" {
  var rows = small_county().rows()
  rows[5].finding = :unvisited
  rows.push(survey_row(5, :closed))
  expect summary(carry_over(decided_county(), rows))
    == ["P1 counts, P2 repeat, S1 counts, S2 repeat"]
}

test "two rows that read the same keep their own roles" {
  rows = [plan_row(1, 50), Row { ..plan_row(1, 50), id: "P2" }]
  var ledger = Ledger(rows)
  _ = ledger.decide(tie(["P1"], repeats: ["P2"]))
  expect summary(carry_over(ledger, rows)) == ["P1 counts, P2 repeat"]
  expect summary(carry_over(ledger, rows[..1])) == []
}

import ./fixtures { plan_row, small_county, survey_row, tie }
import ./ledger { Match }

fn decided_county() -> Ledger {
  var ledger = small_county()
  _ = ledger.decide(tie(["P1", "S1"], repeats: ["P2", "S2"]))
  _ = ledger.decide(tie(["P3", "S3"]))
  ledger
}

fn summary(ledger: Ledger) -> List<Text> {
  ledger.sites()
    .map(site => site.entries.map(entry => "{entry.row.id} {entry.role.name}").join(", "))
}

test "decisions follow their rows to other lines" {
  moved = small_county().rows().map(row => Row { ..row, id: "{row.id}0" })
  expect summary(carry_over(decided_county(), moved))
    == ["P30 counts, S30 counts", "P10 counts, P20 repeat, S10 counts, S20 repeat"]
}

test "a site is reopened if one of its rows changes, and a new row is undecided" {
  var rows = small_county().rows()
  rows[5].finding = :unvisited
  rows.push(survey_row(5, :closed))
  expect summary(carry_over(decided_county(), rows))
    == ["P1 counts, P2 repeat, S1 counts, S2 repeat"]
}

test "two rows that read the same keep their own roles" {
  rows = [plan_row(1, 50), Row { ..plan_row(1, 50), id: "P2" }]
  var ledger = Ledger(rows)
  _ = ledger.decide(tie(["P1"], repeats: ["P2"]))
  expect summary(carry_over(ledger, rows)) == ["P1 counts, P2 repeat"]
  expect summary(carry_over(ledger, rows[..1])) == []
}

// P1 and P2 read the same.
fn twins() -> List<Row> {
  [
    plan_row(1, 50),
    Row { ..plan_row(1, 50), id: "P2" },
    survey_row(1, :closed),
    survey_row(2, :counted(40)),
  ]
}

test "a decision stays on its own line, and doesn't move to one that reads the same" {
  var ledger = Ledger(twins())
  _ = ledger.decide(tie(["P2", "S1"]))
  expect summary(carry_over(ledger, twins())) == ["P2 counts, S1 counts"]
}

test "a site that's dropped takes no row from one that's unchanged" {
  var ledger = Ledger(twins())
  _ = ledger.decide(tie(["P1", "S1"]))
  _ = ledger.decide(tie(["P2", "S2"]))
  left = twins().filter(row => row.id is "P2" | "S2")
  expect summary(carry_over(ledger, left)) == ["P2 counts, S2 counts"]
}

test "of two sites that need the one row that's left, the older gets it" {
  var ledger = Ledger(twins())
  _ = ledger.decide(tie(["P2", "S2"]))
  _ = ledger.decide(tie(["P1", "S1"]))
  expect summary(carry_over(ledger, twins()[1..])) == ["P2 counts, S2 counts"]
}

test "a change to any part of a row reopens its site" {
  var rows = small_county().rows()
  row = copy rows[2]
  rows[2] = each(
    Row { ..row, name: "Grange" },
    Row { ..row, room: "Gym" },
    Row { ..row, address: "4 Oak Rd" },
    Row { ..row, note: "Leaks" },
    Row { ..row, finding: :promised(201) },
  )
  expect summary(carry_over(decided_county(), rows))
    == ["P1 counts, P2 repeat, S1 counts, S2 repeat"]
}

test "an Undo from before the edit can't undo another site" {
  var ledger = carry_over(decided_county(), small_county().rows()[1..])
  _ = ledger.decide(tie(["S4"]))
  ledger.undo(1)
  expect summary(ledger) == ["S4 counts", "P3 counts, S3 counts"]
}

// With so few, rows often read the same, and often share a site.
type Few = Int where 0 <= it < 4
type Drawn { wording: Few, site: Few, role: Role, has_new_line_above: Bool }

test "adding lines leaves each row with its own site and mark" (drawn: List<Drawn>) {
  var rows = List<Row>(), edited = List<Row>(), matches = List.filled(4, Match())
  for line, each_row in drawn {
    row = Row { ..twins()[each_row.wording], id: "was {line}" }
    rows.push(row)
    matches[each_row.site][row.id] = each_row.role
    if each_row.has_new_line_above { edited.push(plan_row(line, 70)) }
    edited.push(Row { ..row, id: "moved {line}" })
  }

  var ledger = Ledger(rows)
  for chosen in matches[1..] {
    _ = ledger.decide(chosen) catch _ { continue }
  }

  expect carry_over(ledger, rows) == ledger

  entries = carry_over(ledger, edited).entries
  expect entries
      .filter(entry => entry.row.id.starts_with("moved"))
      .map(entry => (entry.site, entry.role))
    == ledger.entries.map(entry => (entry.site, entry.role))
  expect entries.all(entry => entry.row.id.starts_with("moved") or entry.site is none)
}

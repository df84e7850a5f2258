// Surveyors go back, and lists get corrected. That mustn't cost the planner her other decisions.
import ./ledger { Ledger, Match }
import ./rows { Row, have_distinct_ids }

// Starts a ledger for new lists, and remakes each site whose rows are all still there, unchanged.
pub fn carry_over(earlier: Ledger, rows: [Row]) -> Ledger {
  proved require have_distinct_ids(rows)

  var ledger = Ledger(rows)
  var unclaimed = rows.reversed().group_by(row => wording(row))
  for site in earlier.sites().reversed() {
    var chosen = Match()
    for entry in site.entries {
      if edit unclaimed.get(wording(entry.row)) is some(alike) and alike.pop() is some(row) {
        chosen[row.id] = entry.role
      }
    }

    if chosen.size == site.entries.size {
      _ = ledger.decide(chosen) catch _ { panic("these rows made a site before") }
    }
  }

  ledger
}

// A row's id changes whenever a line is added above it.
fn wording(row: Row) -> Row { Row { ..row, id: "" } }

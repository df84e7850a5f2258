// What any use of the lists has to keep. It's said of just the ledger before and the one after, so
// that it holds however the work between them is done.
import ./follow_records {
  Followed, are_dropped, count_alike, has_its_line, has_same_cells, is_heir,
}
import ./rows { Cells, Row }
import ./sites { Entry }

part proofs/unchanged

// `dropped` has the rows whose records are said to be lost. `was` and `now` have the cells of each
// line of the saved survey and of the new one.
pub spec fn keeps_records(
  saved: [Entry],
  rows: [Row],
  dropped: [Row],
  was: Map<Text, Cells>,
  now: Map<Text, Cells>,
) -> Bool {
  opaque

  // A record is dropped only if its line has changed or gone, or one that was just like it has.
  are_kept = every entry in saved {
    if dropped.has(entry.row) {
      not has_its_line(entry.row, saved, was, rows, now)
    } else {
      entry.row.record is none or any row in rows { is_heir(row, now, entry.row, was) }
    }
  }

  // None is made up, altered, doubled or lost in silence.
  are_hers = every row in rows {
    row.record is none or any entry in saved { is_heir(row, now, entry.row, was) }
  }

  are_kept
    and are_hers
    and rows.count(row => row.record is not none) + dropped.size
      == saved.count(entry => entry.row.record is not none)
}

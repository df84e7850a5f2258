// The second stage of an edit. A status's meaning changes how lines are read, but they're still the
// same lines. So their ids pair them, where `carry_over` could mix up rows that read the same.
import ./carry_over { Tally, copies, how_many, is_still_there, reads_like, tally }
import ./ledger { Ledger }
import ./row_ids { line_of }
import ./rows { Row, have_distinct_ids }
import ./sites { Entry }

part proofs/follow_meanings

// The saved survey's rows by id, with the meanings that it had and with those that are typed.
pub data MeaningChange { before: Map<Text, Row>, after: Map<Text, Row> }

pub spec fn MeaningChange.is_as_read(self) -> Bool {
  every id, row in @after { row.id == id and row.record is none }
}

// Restates the ledger with the typed meanings, so that `carry_over` has only the rest of the edit
// to judge. `rows` are those of the edited lists.
pub fn follow_meanings(ledger: Ledger, change: MeaningChange, rows: [Row]) -> Ledger {
  proved require change.is_as_read()

  // A row follows its meaning, and one that's left out goes, unless the edit leaves it as it was.
  claim every was in ledger.entries {
    (any now in result.entries { now.row.id == was.row.id })
      == (as_restated(was.row, ledger.entries, change, rows) is not none)
  }

  // A site keeps its rows and marks, unless one of those rows is now left out.
  claim every was in ledger.entries {
    every now in result.entries {
      if now.row.id == was.row.id {
        now.row == as_restated(was.row, ledger.entries, change, rows)
          and if every other in ledger.entries {
            other.site != was.site
              or as_restated(other.row, ledger.entries, change, rows) is not none
          } {
            now.site == was.site and now.role == was.role
          } else {
            now.site is none
          }
      }
    }
  }

  // The only other rows are those that the typed meanings bring back, which are undecided.
  claim every now in result.entries {
    (any was in ledger.entries { was.row.id == now.row.id })
      or (now.site is none and change.after.get(now.row.id) == now.row)
  }

  claim every id, _ in change.after {
    change.before.has(id) or any now in result.entries { now.row.id == id }
  }

  // A row that's read the same both ways stays as it was saved, and a record overrules any meaning.
  claim every was in ledger.entries {
    if was.row.record is not none or change.before.get(was.row.id) == change.after.get(was.row.id) {
      any now in result.entries { now.row == was.row }
    }
  }

  claim follows_meanings(ledger.entries, result.entries, change, rows)
  claim if change.before.is_empty() and change.after.is_empty() { identical(result, ledger) }

  if change.before.is_empty() and change.after.is_empty() { return copy ledger }

  returned = change.brought_back(ledger.entries)
  restated = restate_all(ledger.entries, returned, change, rows)
  earlier = rebuilt(ledger, restated, returned)
  proof sites_are_there(ledger.entries, earlier.entries, restated, returned, change, rows)
  earlier
}

spec fn as_restated(row: Row, saved: [Entry], change: MeaningChange, rows: [Row]) -> Row? {
  opaque

  meant = after_change(row, change)
  if meant is some(fresh) and is_there(fresh, saved, change, rows) { return meant }
  if is_there(row, saved, change, rows) { row } else { meant }
}

// What a saved row's line gives with the typed meanings, or none if they leave it out.
pub spec fn after_change(row: Row, change: MeaningChange) -> Row? {
  if row.record is none and change.before.get(row.id) != change.after.get(row.id) {
    change.after.get(row.id)
  } else {
    row
  }
}

pub spec fn is_there_either_way(
  row: Row,
  saved: [Entry],
  change: MeaningChange,
  rows: [Row],
) -> Bool {
  is_there(row, saved, change, rows)
    or (after_change(row, change) is some(meant) and is_there(meant, saved, change, rows))
}

// Nothing tells apart rows that read the same. So `rows` needs one like this for each saved line
// that reads so, whether with the meanings that it had or with those that are typed.
pub spec fn is_there(row: Row, saved: [Entry], change: MeaningChange, rows: [Row]) -> Bool {
  copies(rows, row) >= lines_like(row, saved, change)
}

pub spec fn lines_like(row: Row, saved: [Entry], change: MeaningChange) -> Int {
  saved.count(entry => may_read_like(entry.row, row, change)) + totals_like(row, saved, change)
}

pub spec fn may_read_like(saved: Row, row: Row, change: MeaningChange) -> Bool {
  reads_like(saved, row) or (after_change(saved, change) is some(meant) and reads_like(meant, row))
}

// Those are the lines that had no row until the meanings changed.
pub spec fn totals_like(row: Row, saved: [Entry], change: MeaningChange) -> Int {
  change.after.values().count(
    other => reads_like(other, row)
      and not change.before.has(other.id)
      and every entry in saved { entry.row.id != other.id }
  )
}

// The totals that the old meanings left out, and the typed ones don't.
fn MeaningChange.brought_back(self, saved: [Entry]) -> List<Row> {
  proved require @is_as_read()
  claim are_brought_back(result, saved, self)

  @after.values()
    .filter(row => not @before.has(row.id) and saved.all(entry => entry.row.id != row.id))
}

fn restate_all(saved: [Entry], returned: [Row], change: MeaningChange, rows: [Row]) -> List<Row?> {
  proved require change.is_as_read()
  proved require every row: Row { copies(returned, row) == totals_like(row, saved, change) }
  claim result.size == saved.size
    and every i, entry in saved { result[i] == as_restated(entry.row, saved, change, rows) }

  var lines: List<Row> = returned
  for at, entry in saved {
    invariant every row: Row {
      copies(lines, row)
        == copies(returned, row) + saved[..at].count(other => may_read_like(other.row, row, change))
    }

    lines.push(entry.row)
    if change.applied_to(entry.row) is some(meant) and meant != entry.row { lines.push(meant) }
  }

  (wanted, found) = (tally(lines), tally(rows))
  prove every row: Row {
    is_there(row, saved, change, rows) == (how_many(found, row) >= how_many(wanted, row))
  }

  saved.map(entry => restate(entry.row, change, wanted, found))
}

// A row follows its meaning, unless the same edit has undone that and left the row as it was.
fn restate(row: Row, change: MeaningChange, wanted: Tally, found: Tally) -> Row? {
  meant = change.applied_to(row)
  if meant is some(fresh) and how_many(found, fresh) >= how_many(wanted, fresh) { return meant }
  if how_many(found, row) >= how_many(wanted, row) { row } else { meant }
}

fn MeaningChange.applied_to(self, row: Row) -> Row? {
  claim result == after_change(row, self)

  (was, now) = (@before.get(row.id), @after.get(row.id))
  if row.record is not none or was == now { row } else { now }
}

// `restated` has each entry's new row, or none if it's left out.
fn rebuilt(ledger: Ledger, restated: [Row?], returned: [Row]) -> Ledger {
  spec saved = ledger.entries
  proved require restated.size == saved.size and every i, entry in saved {
    if restated[i] is some(row) { row.id == entry.row.id }
  }

  proved require have_distinct_ids(returned) and every row in returned {
    every entry in saved { entry.row.id != row.id }
  }

  claim is_rebuilt(result.entries, saved, restated, returned, saved.size)
  claim counts_match(result.entries, saved, restated, returned, saved.size)

  var entries = returned.map(row => Entry { row }), dropped = List<Int?>()
  for at, entry in ledger.entries {
    invariant every site: Int? {
      dropped.has(site) == any i in 0..at { saved[i].site == site and restated[i] is none }
    }

    if restated[at] is none { dropped.push(entry.site) }
  }

  for at, entry in ledger.entries {
    invariant is_rebuilt(entries, saved, restated, returned, at)

    row = restated[at] else continue
    entries.push(if dropped.has(entry.site) { Entry { row } } else { Entry { ..entry, row } })
  }

  // Rows that read the same are paired in the order of their lines.
  ledger.with_entries(entries.sorted_by(entry => line_of(entry.row.id)))
}

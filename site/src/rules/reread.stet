// A status's meaning changes how lines are read, but they're still the same lines. So their ids
// pair them, where `carry_over` could mix up rows that read the same.
import ./carry_over { Tally, copies, how_many, is_still_there, reads_like, tally }
import ./ledger { Ledger }
import ./row_ids { line_of }
import ./rows { Row, have_distinct_ids }
import ./sites { Entry }

part proofs/reread

// The saved survey's rows by id, with the meanings that it had and with those that are typed.
pub data Readings { before: Map<Text, Row>, after: Map<Text, Row> }

pub spec fn Readings.are_as_read(self) -> Bool {
  every id, row in @after { row.id == id and row.record is none }
}

// Restates the ledger with the typed meanings, so that `carry_over` has only the rest of the edit
// to judge. `rows` are those of the edited lists.
pub fn reread(ledger: Ledger, readings: Readings, rows: [Row]) -> Ledger {
  proved require readings.are_as_read()

  // A row follows its meaning, and one that's left out goes, unless the edit leaves it as it was.
  claim every was in ledger.entries {
    (any now in result.entries { now.row.id == was.row.id })
      == (as_restated(was.row, ledger.entries, readings, rows) is not none)
  }

  // A site keeps its rows and marks, unless one of those rows is now left out.
  claim every was in ledger.entries {
    every now in result.entries {
      if now.row.id == was.row.id {
        now.row == as_restated(was.row, ledger.entries, readings, rows)
          and if every other in ledger.entries {
            other.site != was.site
              or as_restated(other.row, ledger.entries, readings, rows) is not none
          } {
            now.site == was.site and now.role == was.role
          } else {
            now.site is none
          }
      }
    }
  }

  // The only other rows are those that the typed meanings bring back, which are undecided.
  claim every now in result.entries {
    (any was in ledger.entries { was.row.id == now.row.id })
      or (now.site is none and readings.after.get(now.row.id) == now.row)
  }

  claim every id, _ in readings.after {
    readings.before.has(id) or any now in result.entries { now.row.id == id }
  }

  // A row that's read the same both ways stays as it was saved, and a record overrules any meaning.
  claim every was in ledger.entries {
    if was.row.record is not none
        or readings.before.get(was.row.id) == readings.after.get(was.row.id) {
      any now in result.entries { now.row == was.row }
    }
  }

  claim is_reread(ledger.entries, result.entries, readings, rows)
  claim if readings.before.is_empty() and readings.after.is_empty() { identical(result, ledger) }

  if readings.before.is_empty() and readings.after.is_empty() { return copy ledger }

  returned = readings.brought_back(ledger.entries)
  restated = restate_all(ledger.entries, returned, readings, rows)
  earlier = rebuilt(ledger, restated, returned)
  proof sites_are_there(ledger.entries, earlier.entries, restated, returned, readings, rows)
  earlier
}

spec fn as_restated(row: Row, saved: [Entry], readings: Readings, rows: [Row]) -> Row? {
  opaque

  meant = as_meant(row, readings)
  if meant is some(fresh) and is_there(fresh, saved, readings, rows) { return meant }
  if is_there(row, saved, readings, rows) { row } else { meant }
}

// What a saved row's line gives with the typed meanings, or none if they leave it out.
pub spec fn as_meant(row: Row, readings: Readings) -> Row? {
  if row.record is none and readings.before.get(row.id) != readings.after.get(row.id) {
    readings.after.get(row.id)
  } else {
    row
  }
}

pub spec fn is_there_either_way(row: Row, saved: [Entry], readings: Readings, rows: [Row]) -> Bool {
  is_there(row, saved, readings, rows)
    or (as_meant(row, readings) is some(meant) and is_there(meant, saved, readings, rows))
}

// Nothing tells apart rows that read the same. So `rows` needs one like this for each saved line
// that reads so, whether with the meanings that it had or with those that are typed.
pub spec fn is_there(row: Row, saved: [Entry], readings: Readings, rows: [Row]) -> Bool {
  copies(rows, row) >= lines_like(row, saved, readings)
}

pub spec fn lines_like(row: Row, saved: [Entry], readings: Readings) -> Int {
  saved.count(entry => may_read_like(entry.row, row, readings)) + totals_like(row, saved, readings)
}

pub spec fn may_read_like(saved: Row, row: Row, readings: Readings) -> Bool {
  reads_like(saved, row) or (as_meant(saved, readings) is some(meant) and reads_like(meant, row))
}

// Those are the lines that had no row until the meanings changed.
pub spec fn totals_like(row: Row, saved: [Entry], readings: Readings) -> Int {
  readings.after.values().count(
    other => reads_like(other, row)
      and not readings.before.has(other.id)
      and every entry in saved { entry.row.id != other.id }
  )
}

// The totals that the old meanings left out, and the typed ones don't.
fn Readings.brought_back(self, saved: [Entry]) -> List<Row> {
  proved require @are_as_read()
  claim are_brought_back(result, saved, self)

  @after.values()
    .filter(row => not @before.has(row.id) and saved.all(entry => entry.row.id != row.id))
}

fn restate_all(saved: [Entry], returned: [Row], readings: Readings, rows: [Row]) -> List<Row?> {
  proved require readings.are_as_read()
  proved require every row: Row { copies(returned, row) == totals_like(row, saved, readings) }
  claim result.size == saved.size
    and every i, entry in saved { result[i] == as_restated(entry.row, saved, readings, rows) }

  var lines: List<Row> = returned
  for at, entry in saved {
    invariant every row: Row {
      copies(lines, row)
        == copies(returned, row)
          + saved[..at].count(other => may_read_like(other.row, row, readings))
    }

    lines.push(entry.row)
    if readings.meant(entry.row) is some(meant) and meant != entry.row { lines.push(meant) }
  }

  (wanted, found) = (tally(lines), tally(rows))
  prove every row: Row {
    is_there(row, saved, readings, rows) == (how_many(found, row) >= how_many(wanted, row))
  }

  saved.map(entry => restate(entry.row, readings, wanted, found))
}

// A row follows its meaning, unless the same edit has undone that and left the row as it was.
fn restate(row: Row, readings: Readings, wanted: Tally, found: Tally) -> Row? {
  meant = readings.meant(row)
  if meant is some(fresh) and how_many(found, fresh) >= how_many(wanted, fresh) { return meant }
  if how_many(found, row) >= how_many(wanted, row) { row } else { meant }
}

fn Readings.meant(self, row: Row) -> Row? {
  claim result == as_meant(row, self)

  (was, now) = (@before.get(row.id), @after.get(row.id))
  if row.record is not none or was == now { row } else { now }
}

// `restated` has each entry's new row, or none if it's left out.
fn rebuilt(ledger: Ledger, restated: [Row?], returned: [Row]) -> Ledger {
  spec saved = ledger.entries
  proved require restated.size == saved.size and every i, entry in saved {
    if restated[i] is some(row) { row.id == entry.row.id }
  }

  proved require have_distinct_ids(returned) and every row in returned {
    every entry in saved { entry.row.id != row.id }
  }

  claim is_rebuilt(result.entries, saved, restated, returned, saved.size)
  claim counts_match(result.entries, saved, restated, returned, saved.size)

  var entries = returned.map(row => Entry { row }), dropped = List<Int?>()
  for at, entry in ledger.entries {
    invariant every site: Int? {
      dropped.has(site) == any i in 0..at { saved[i].site == site and restated[i] is none }
    }

    if restated[at] is none { dropped.push(entry.site) }
  }

  for at, entry in ledger.entries {
    invariant is_rebuilt(entries, saved, restated, returned, at)

    row = restated[at] else continue
    entries.push(if dropped.has(entry.site) { Entry { row } } else { Entry { ..entry, row } })
  }

  // Rows that read the same are paired in the order of their lines.
  ledger.with_entries(entries.sorted_by(entry => line_of(entry.row.id)))
}

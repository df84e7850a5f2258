// The first stage of an edit. A record follows its line, however that would now be read.
import ./carry_over { copies, reads_like }
import ./ledger { Ledger }
import ./rows { Cells, Row, have_distinct_ids, unnamed_site }
import ./sites { Entry }

part proofs/follow_records

// A survey's line is unchanged by an edit if it has the same key. The rooms of two buildings can
// have the same cells if they have no name, so the key has its spot too.
pub data LineKey { cells: Cells, spot: Spot }

pub type Spot =
  | number(id: Text)  // The survey is as it was, though a meaning may list the line differently.
  | building(name: Text, address: Text)
  | below(name: Text, address: Text)  // Its row names no building, so this is the one above it.

// The key of each survey row's line, by id.
pub fn line_keys(rows: [Row], cells: Map<Text, Cells>, is_same_survey: Bool) -> Map<Text, LineKey> {
  proved require have_distinct_ids(rows)
  claim every row in rows { result.get(row.id)?.cells == cells.get(row.id) }
  claim every row in rows { is_in_its_spot(row, result, is_same_survey) }

  var keys = Map<Text, LineKey>(), above = ("", "")
  for row in rows {
    written = cells.get(row.id) else continue
    is_nameless = row.name == unnamed_site and row.address.is_empty()
    if not is_nameless { above = (row.name, row.address) }
    spot: Spot = if is_same_survey {
      :number(row.id)
    } else if is_nameless {
      :below(above.0, above.1)
    } else {
      :building(row.name, row.address)
    }

    keys[row.id] = LineKey { cells: written, spot }
  }

  keys
}

pub spec fn is_in_its_spot(row: Row, keys: Map<Text, LineKey>, is_same_survey: Bool) -> Bool {
  line = keys.get(row.id) else return true
  if is_same_survey {
    line.spot == :number(row.id)
  } else if row.name == unnamed_site and row.address.is_empty() {
    line.spot is :below(_, _)
  } else {
    line.spot == :building(row.name, row.address)
  }
}

// `rows` are the new ones, under the records that survive. `earlier` is the old ledger, in which
// each row whose record survives reads as its new one does, so that it counts as unchanged.
// `survivors` has the old ids of those.
pub data Followed { rows: List<Row>, earlier: Ledger, survivors: List<Text> }

// The rows of `ledger` whose records didn't survive.
pub fn Followed.dropped_from(self, ledger: Ledger) -> List<Row> {
  claim are_dropped(result, ledger.entries, @survivors)

  ledger.rows().filter(row => row.record is not none and not @survivors.has(row.id))
}

// `was` and `now` have the `line_keys` of the old survey and of the new one.
pub fn follow_records(
  ledger: Ledger,
  was: Map<Text, LineKey>,
  rows: [Row],
  now: Map<Text, LineKey>,
) -> Followed {
  proved require every row in rows { row.record is none }

  // A record changes no row's reading, and makes no row.
  claim result.rows.size == rows.size
    and every i, row in rows { result.rows[i].without_record() == row.without_record() }

  // No record is made up, altered or put on a line that says something else.
  claim every i, row in result.rows {
    row == rows[i] or any entry in ledger.entries { is_heir(row, now, entry.row, was) }
  }

  // Every decision stays. A row whose record survives reads as the new row that has it.
  claim result.earlier.entries.size == ledger.entries.size
  claim every i, entry in ledger.entries {
    restated = result.earlier.entries[i]
    restated.site == entry.site
      and restated.role == entry.role
      and if result.survivors.has(entry.row.id) {
        any row in result.rows {
          is_heir(row, now, entry.row, was) and restated.row == Row { ..row, id: entry.row.id }
        }
      } else {
        restated.row == entry.row.without_record()
      }
  }

  // Each record that survives is on just one row.
  claim result.rows.count(row => row.record is not none)
    == ledger.entries.count(entry => result.survivors.has(entry.row.id))
  claim every entry in ledger.entries {
    entry.row.record is not none or not result.survivors.has(entry.row.id)
  }

  claim has_heirs(result.earlier.entries, result.rows)

  // A record survives if its line is still there, and so are all that were like it.
  claim every entry in ledger.entries {
    if entry.row.record is not none and has_its_line(entry.row, ledger.entries, was, rows, now) {
      result.survivors.has(entry.row.id)
    }
  }

  old_keys = in_order(ledger.rows(), was)
  new_keys = in_order(rows, now)
  partners = pair_up(old_keys, new_keys)
  proof finds_their_lines(ledger, was, rows, now, old_keys, new_keys, partners)
  var recorded: List<Row> = rows, entries = List<Entry>(), survivors = List<Text>()
  for at, entry in ledger.entries {
    invariant entries.size == at and every i, before in ledger.entries {
      survivors.has(before.row.id)
        == (i < at and before.row.record is not none and partners[i] is not none)
    }

    invariant every i in 0..at {
      before = ledger.entries[i]
      if before.row.record is not none and partners[i] is some(partner) {
        is_heir(recorded[partner], now, before.row, was)
          and entries[i].row == Row { ..recorded[partner], id: before.row.id }
      } else {
        entries[i].row == before.row.without_record()
      }
    }

    invariant recorded.size == rows.size and every j, row in recorded {
      row == rows[j] or any i in 0..at { partners[i] == j }
    }

    // The claim that every decision stays is slow to prove without this.
    invariant every i, it in entries {
      it.site == ledger.entries[i].site and it.role == ledger.entries[i].role
    }

    invariant has_heirs(entries, recorded)
    invariant recorded.count(row => row.record is not none) == survivors.size
    invariant entries.count(it => it.row.record is not none) == survivors.size

    if entry.row.record is not none and partners[at] is some(partner) {
      recorded[partner] = rows[partner].with_record_of(entry.row)
      entries.push(Entry { ..entry, row: Row { ..recorded[partner], id: entry.row.id } })
      survivors.push(entry.row.id)
    } else {
      entries.push(Entry { ..entry, row: entry.row.without_record() })
    }
  }

  proof count_alike(
    entries,
    it => it.row.record is not none,
    ledger.entries,
    it => survivors.has(it.row.id),
  )
  Followed { rows: recorded, earlier: ledger.with_entries(entries), survivors }
}

// Nothing tells apart lines with the same cells in the same spot, so all of those have to be there.
pub spec fn has_its_line(
  row: Row,
  saved: [Entry],
  was: Map<Text, LineKey>,
  rows: [Row],
  now: Map<Text, LineKey>,
) -> Bool {
  was.has(row.id)
    and rows.count(other => has_same_line(other, now, row, was))
      >= saved.count(entry => has_same_line(entry.row, was, row, was))
}

pub spec fn has_same_line(
  row: Row,
  now: Map<Text, LineKey>,
  earlier: Row,
  was: Map<Text, LineKey>,
) -> Bool {
  not row.is_plan()
    and not earlier.is_plan()
    and was.has(earlier.id)
    and now.get(row.id) == was.get(earlier.id)
}

pub spec fn is_heir(
  row: Row,
  now: Map<Text, LineKey>,
  earlier: Row,
  was: Map<Text, LineKey>,
) -> Bool {
  has_same_line(row, now, earlier, was) and has_record_of(row, earlier)
}

pub spec fn has_record_of(row: Row, earlier: Row) -> Bool {
  row.finding == earlier.finding
    and row.record is some(record)
    and earlier.record is some(made)
    and record.day == made.day
    and record.who == made.who
}

// A plan row has no line.
fn in_order(rows: [Row], keys: Map<Text, LineKey>) -> List<LineKey?> {
  rows.map(row => if row.is_plan() { none } else { keys.get(row.id) })
}

// For each old line, the position of its new one. Lines that are alike pair in order.
fn pair_up(before: [LineKey?], after: [LineKey?]) -> List<Size?> {
  claim are_pairs(result, before, after) and leaves_no_pair(result, before, after)

  var partners = List<Size?>.filled(before.size, none)
  for at, line in before { partners[at] = first_free(line, after, partners) }

  partners
}

fn first_free(line: LineKey?, after: [LineKey?], partners: [Size?]) -> Size? {
  if line is none { return none }
  for at, other in after {
    if other == line and not partners.has(at) { return at }
  }

  none
}

// Partners are alike, and no new line has two.
spec fn are_pairs(partners: [Size?], before: [LineKey?], after: [LineKey?]) -> Bool {
  partners.size == before.size and every i, partner in partners {
    if partner is some(at) {
      at < after.size
        and before[i] is not none
        and after[at] == before[i]
        and every j, other in partners { j == i or other != partner }
    }
  }
}

// An old line has no partner only if each new line like it is taken.
spec fn leaves_no_pair(partners: [Size?], before: [LineKey?], after: [LineKey?]) -> Bool {
  every i, partner in partners {
    if i < before.size and partner is none and before[i] is not none {
      every at, line in after {
        line != before[i] or any other in partners { other == at }
      }
    }
  }
}

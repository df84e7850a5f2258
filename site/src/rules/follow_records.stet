// Through an edit of the lists, a record follows its line's cells, however those would now be read.
import ./carry_over { copies, reads_like }
import ./ledger { Ledger }
import ./rows { Cells, Row }
import ./sites { Entry }

part proofs/follow_records

// A plan row has no `cells`. An id is only given if the survey is as it was, so that no line moved.
data Line { cells: Cells?, name: Text, address: Text, id: Text? }

// `rows` are the new ones, under the records that survive. `earlier` is the old ledger, in which
// each row whose record survives reads as its new one does, so that it counts as unchanged.
// `survivors` has the old ids of those.
pub data Followed { rows: List<Row>, earlier: Ledger, survivors: List<Text> }

// The rows of `ledger` whose records didn't survive.
pub fn Followed.dropped_from(self, ledger: Ledger) -> List<Row> {
  claim are_dropped(result, ledger.entries, @survivors)

  ledger.rows().filter(row => row.record is not none and not @survivors.has(row.id))
}

// `was` and `now` have the cells of the old survey and of the new one, by id.
pub fn follow_records(
  ledger: Ledger,
  was: Map<Text, Cells>,
  rows: [Row],
  now: Map<Text, Cells>,
  is_same_survey: Bool,
) -> Followed {
  proved require every row in rows { row.record is none }

  // A record changes no row's reading, and makes no row.
  claim result.rows.size == rows.size
    and every i, row in rows { result.rows[i].without_record() == row.without_record() }

  // No record is made up, altered or put on a line that says something else.
  claim every i, row in result.rows {
    row == rows[i] or any entry in ledger.entries { is_heir(row, now, entry.row, was) }
  }

  // Every decision stays. A row whose record survives reads as the new row that has it.
  claim result.earlier.entries.size == ledger.entries.size
  claim every i, entry in ledger.entries {
    restated = result.earlier.entries[i]
    restated.site == entry.site
      and restated.role == entry.role
      and if result.survivors.has(entry.row.id) {
        any row in result.rows {
          is_heir(row, now, entry.row, was) and restated.row == Row { ..row, id: entry.row.id }
        }
      } else {
        restated.row == entry.row.without_record()
      }
  }

  // Each record that survives is on just one row.
  claim result.rows.count(row => row.record is not none)
    == ledger.entries.count(entry => result.survivors.has(entry.row.id))
  claim every entry in ledger.entries {
    entry.row.record is not none or not result.survivors.has(entry.row.id)
  }

  claim has_heirs(result.earlier.entries, result.rows)

  // A record survives if its line is still there, and so are all that were like it.
  claim every entry in ledger.entries {
    if entry.row.record is not none and has_its_line(entry.row, ledger.entries, was, rows, now) {
      result.survivors.has(entry.row.id)
    }
  }

  // A record survives if its line is still there, and no other line was like it.
  claim every i, entry in ledger.entries {
    if entry.row.record is not none
        and (any row in rows { has_same_cells(row, now, entry.row, was) })
        and every j, other in ledger.entries {
          j == i or not has_same_cells(other.row, was, entry.row, was)
        } {
      result.survivors.has(entry.row.id)
    }
  }

  old_lines = lines_of(ledger.rows(), was, is_same_survey)
  new_lines = lines_of(rows, now, is_same_survey)
  partners = pair_up(old_lines, new_lines)
  proof finds_their_lines(ledger, was, rows, now, old_lines, new_lines, partners)
  var recorded: List<Row> = rows, entries = List<Entry>(), survivors = List<Text>()
  for at, entry in ledger.entries {
    invariant entries.size == at and every i, before in ledger.entries {
      survivors.has(before.row.id)
        == (i < at and before.row.record is not none and partners[i] is not none)
    }

    invariant every i in 0..at {
      before = ledger.entries[i]
      if before.row.record is not none and partners[i] is some(partner) {
        is_heir(recorded[partner], now, before.row, was)
          and entries[i].row == Row { ..recorded[partner], id: before.row.id }
      } else {
        entries[i].row == before.row.without_record()
      }
    }

    invariant recorded.size == rows.size and every j, row in recorded {
      row == rows[j] or any i in 0..at { partners[i] == j }
    }

    // The claim that every decision stays is slow to prove without this.
    invariant every i, it in entries {
      it.site == ledger.entries[i].site and it.role == ledger.entries[i].role
    }

    invariant has_heirs(entries, recorded)
    invariant recorded.count(row => row.record is not none) == survivors.size
    invariant entries.count(it => it.row.record is not none) == survivors.size

    if entry.row.record is not none and partners[at] is some(partner) {
      recorded[partner] = rows[partner].with_record_of(entry.row)
      entries.push(Entry { ..entry, row: Row { ..recorded[partner], id: entry.row.id } })
      survivors.push(entry.row.id)
    } else {
      entries.push(Entry { ..entry, row: entry.row.without_record() })
    }
  }

  proof count_alike(
    entries,
    it => it.row.record is not none,
    ledger.entries,
    it => survivors.has(it.row.id),
  )
  Followed { rows: recorded, earlier: ledger.with_entries(entries), survivors }
}

// Nothing tells apart lines with the same cells, so all of those have to be there.
pub spec fn has_its_line(
  row: Row,
  saved: [Entry],
  was: Map<Text, Cells>,
  rows: [Row],
  now: Map<Text, Cells>,
) -> Bool {
  was.has(row.id)
    and rows.count(other => has_same_cells(other, now, row, was))
      >= saved.count(entry => has_same_cells(entry.row, was, row, was))
}

pub spec fn has_same_cells(
  row: Row,
  now: Map<Text, Cells>,
  earlier: Row,
  was: Map<Text, Cells>,
) -> Bool {
  not row.is_plan()
    and not earlier.is_plan()
    and was.has(earlier.id)
    and now.get(row.id) == was.get(earlier.id)
}

pub spec fn is_heir(row: Row, now: Map<Text, Cells>, earlier: Row, was: Map<Text, Cells>) -> Bool {
  has_same_cells(row, now, earlier, was) and has_record_of(row, earlier)
}

pub spec fn has_record_of(row: Row, earlier: Row) -> Bool {
  row.finding == earlier.finding
    and row.record is some(record)
    and earlier.record is some(made)
    and record.day == made.day
    and record.who == made.who
}

fn lines_of(rows: [Row], cells: Map<Text, Cells>, has_ids: Bool) -> List<Line> {
  rows.map(row => Line {
    cells: if row.is_plan() { none } else { cells.get(row.id) },
    name: row.name,
    address: row.address,
    id: if has_ids { row.id } else { none },
  })
}

// For each old line, the position of its new one. Lines that are alike pair in order. But the rooms
// of two campuses may be alike in having no name, so those under the same building pair first.
// If the lines have ids, each pairs first with itself, since a meaning may have left its twin out.
fn pair_up(before: [Line], after: [Line]) -> List<Size?> {
  claim are_pairs(result, before, after) and leaves_no_pair(result, before, after, before.size)

  var partners = List<Size?>.filled(before.size, none)
  pair_the_rest(edit partners, before, after, is_by_building: true)
  pair_the_rest(edit partners, before, after, is_by_building: false)
  partners
}

fn pair_the_rest(
  edit partners: List<Size?>,
  before: [Line],
  after: [Line],
  is_by_building: Bool = false,
) {
  proved require are_pairs(partners, before, after)
  claim are_pairs(partners, before, after)
  claim is_by_building or leaves_no_pair(partners, before, after, before.size)

  for at, line in before {
    if partners[at] is none {
      partners[at] = first_free(line, after, partners, is_by_building)
    }
  }
}

fn first_free(line: Line, after: [Line], partners: [Size?], is_by_building: Bool) -> Size? {
  if line.cells is none { return none }
  for at, other in after {
    if other.cells == line.cells
        and (other == line or not is_by_building)
        and not partners.has(at) {
      return at
    }
  }

  none
}

// Partners have the same cells, and no new line has two.
spec fn are_pairs(partners: [Size?], before: [Line], after: [Line]) -> Bool {
  partners.size == before.size and every i, partner in partners {
    if partner is some(at) {
      at < after.size
        and before[i].cells is not none
        and after[at].cells == before[i].cells
        and every j, other in partners { j == i or other != partner }
    }
  }
}

// One of the first `count` old lines has no partner only if each new line like it is taken.
spec fn leaves_no_pair(partners: [Size?], before: [Line], after: [Line], count: Int) -> Bool {
  every i, partner in partners {
    if i < count and i < before.size and partner is none and before[i].cells is not none {
      every at, line in after {
        line.cells != before[i].cells or any other in partners { other == at }
      }
    }
  }
}

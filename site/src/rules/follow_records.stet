// Through an edit of the lists, a record follows its line's cells, however those would now be read.
import ./carry_over { carry_over }
import ./ledger { Ledger }
import ./rows { Cells, Row, have_distinct_ids }
import ./sites { Entry }

// A plan row has no `cells`.
data Line { cells: Cells?, name: Text, address: Text }

// `rows` are the new ones, under the records that survive. `earlier` is the old ledger, in which
// each row whose record survives reads as its new one does, so that it counts as unchanged.
// `survivors` has the old ids of those.
pub data Followed { rows: List<Row>, earlier: Ledger, survivors: List<Text> }

pub fn Followed.carried_over(self) -> Ledger {
  proved require have_distinct_ids(@rows)

  carry_over(@earlier, @rows)
}

// `was` and `now` have the cells of the old survey and of the new one, by id.
pub fn follow_records(
  ledger: Ledger,
  was: Map<Text, Cells>,
  rows: [Row],
  now: Map<Text, Cells>,
) -> Followed {
  partners = pair_up(lines_of(ledger.rows(), was), lines_of(rows, now))
  var recorded: List<Row> = rows, entries = List<Entry>(), survivors = List<Text>()
  for at, entry in ledger.entries {
    if entry.row.record is not none and partners[at] is some(partner) {
      recorded[partner] = rows[partner].with_record_of(entry.row)
      entries.push(Entry { ..entry, row: Row { ..recorded[partner], id: entry.row.id } })
      survivors.push(entry.row.id)
    } else {
      entries.push(Entry { ..entry, row: entry.row.without_record() })
    }
  }

  Followed { rows: recorded, earlier: ledger.with_entries(entries), survivors }
}

fn lines_of(rows: [Row], cells: Map<Text, Cells>) -> List<Line> {
  rows.map(row => Line {
    cells: if row.is_plan() { none } else { cells.get(row.id) },
    name: row.name,
    address: row.address,
  })
}

// For each old line, the position of its new one. Lines that are alike pair in order. But the rooms
// of two campuses may be alike in having no name, so those under the same building pair first.
fn pair_up(before: [Line], after: [Line]) -> List<Size?> {
  var partners = List<Size?>.filled(before.size, none)
  pair_the_rest(edit partners, before, after, is_by_building: true)
  pair_the_rest(edit partners, before, after, is_by_building: false)
  partners
}

fn pair_the_rest(
  edit partners: List<Size?>,
  before: [Line],
  after: [Line],
  is_by_building: Bool = false,
) {
  var taken = Set.of(partners)
  for at, line in before {
    if partners[at] is not none or line.cells is none { continue }
    for position, other in after {
      if other.cells == line.cells
          and (other == line or not is_by_building)
          and not taken.has(position) {
        partners[at] = position
        taken.add(position)
        break
      }
    }
  }
}

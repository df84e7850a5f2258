// The notes on how a list was read, which have to be true of the rows that are charted. An earlier
// version of the page may have saved those, with no pick and a looser rule for visits. Or a
// booked day may have come since they were read.
import time { Date }
import ../project/two_lists { Lists }
import ../reading/paste { Remark }
import ../rules/row_ids { Source, line_of, row_id }
import ../rules/rows { Row }
import ../wording { finding_text }
import ./comparison { compare }
import ./possible_readings { lacks_status_pick, possible_readings }

const refused = Remark {
  line: 1,
  text: "It’s charted as it was saved, but this list would now be refused. Edit the lists to see why.",
}

pub fn notes_on(source: Source, lists: Lists, charted_rows: [Row], today: Date) -> List<Remark> {
  readings = possible_readings(source, lists, today)
  compared = compare(source, readings, charted_rows) else return [refused]
  var notes = compared.still_true
    + compared.changed.map(row => warning(row, "read as “{finding_text(row)}”"))
    + compared.left_out.map(row => warning(row, "left out"))

  if lacks_status_pick(source, lists) { notes.push(refused) }
  not_overruled(notes.sorted_by(note => note.line), source, charted_rows)
}

fn warning(row: Row, fate: Str) -> Remark {
  Remark {
    line: line_of(row.id),
    text: "It’s charted as it was saved, but would now be {fate}. Edit the lists to read it again.",
  }
}

// No note may say that a recorded row is charted otherwise.
pub fn not_overruled(remarks: [Remark], source: Source, charted_rows: [Row]) -> List<Remark> {
  recorded = Set.of(charted_rows.filter(row => row.record is not none).map(row => row.id))
  remarks.filter(remark => remark.is_about_name or not recorded.has(row_id(source, remark.line)))
}

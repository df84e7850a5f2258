// Compares how a list would be read today with the rows that are charted.
import ../reading/paste { Reading, Remark }
import ../rules/row_ids { Source, is_id_in, line_of }
import ../rules/rows { Finding, Row }

pub data Comparison {
  // The rows that would have another finding or are new, as they'd be read.
  changed: List<Row>,
  // The charted rows whose lines would no longer be rows.
  left_out: List<Row>,
  // The reading's remarks that are true of the chart too.
  still_true: List<Remark>,
}

// Goes by whichever of the readings is closest to the chart, and returns none if there aren't any.
pub fn compare(source: Source, readings: [Reading], charted_rows: [Row]) -> Comparison? {
  charted = Map.of(charted_rows, row => (row.id, row.without_record().finding))
  best = try readings.min_by(reading => changed_in(reading, charted).size)
  changed = changed_in(best, charted)
  ids = Set.of(best.rows.map(row => row.id))
  left_out = charted_rows.filter(row => is_id_in(row.id, source) and not ids.has(row.id))

  // If several columns fit the chart equally well, none of them is named.
  rivals = readings.filter(reading => changed_in(reading, charted).size == changed.size)
  lines = Set.of((changed + left_out).map(row => line_of(row.id)))
  still_true = best.remarks.filter(
    remark => not lines.has(remark.line) and rivals.all(rival => rival.remarks.has(remark))
  )
  Comparison { changed, left_out, still_true }
}

fn changed_in(reading: Reading, charted: Map<Text, Finding>) -> List<Row> {
  reading.rows.filter(row => charted.get(row.id) != row.finding)
}

// The notes on how a list was read, which have to be true of the rows that are charted. An earlier
// version of the page may have saved those, with no pick and a looser rule for visits. Or a
// booked day may have come since they were read.
import time { Date }
import ../project/two_lists { Lists }
import ../reading/paste { Reading, Remark, read_list }
import ../reading/sheet { places_choices, status_question }
import ../reading/status_column { Picks }
import ../reading/statuses { statuses_in }
import ../rules/ledger { Ledger }
import ../rules/records { surveyed_without_records }
import ../rules/rounding { Rounding }
import ../rules/row_ids { Source, is_id_in, line_of, row_id }
import ../rules/rows { Finding, Row }
import ../wording { count_of, finding_text }

const refused = Remark {
  line: 1,
  text: "It’s charted as it was saved, but this list would now be refused. Edit the lists to see why.",
}

pub fn notes_on(source: Source, lists: Lists, charted_rows: [Row], today: Date) -> List<Remark> {
  charted = Map.of(charted_rows, row => (row.id, row.without_record().finding))
  readings = possible_readings(source, lists, today)
  best = readings.min_by(reading => outdated(reading, charted).size) else return [refused]
  rows = outdated(best, charted)

  // If several columns fit the chart equally well, none of them is named.
  rivals = readings.filter(reading => outdated(reading, charted).size == rows.size)
  ids = Set.of(best.rows.map(row => row.id))
  left_out = charted_rows.filter(row => is_id_in(row.id, source) and not ids.has(row.id))
  lines = Set.of((rows + left_out).map(row => line_of(row.id)))
  still_true = best.remarks.filter(
    remark => not lines.has(remark.line) and rivals.all(rival => rival.remarks.has(remark))
  )
  var warnings = rows.map(row => warning(row, "read as “{finding_text(row)}”"))
    + left_out.map(row => warning(row, "left out"))

  if source == :survey and status_question(lists.survey, lists.survey_picks).is_unanswered() {
    warnings.push(refused)
  }

  not_overruled((still_true + warnings).sorted_by(remark => remark.line), source, charted_rows)
}

fn warning(row: Row, fate: Str) -> Remark {
  Remark {
    line: line_of(row.id),
    text: "It’s charted as it was saved, but would now be {fate}. Edit the lists to read it again.",
  }
}

// No note may say that a recorded row is charted otherwise.
pub fn not_overruled(remarks: [Remark], source: Source, charted_rows: [Row]) -> List<Remark> {
  recorded = Set.of(charted_rows.filter(row => row.record is not none).map(row => row.id))
  remarks.filter(remark => remark.is_about_name or not recorded.has(row_id(source, remark.line)))
}

fn possible_readings(source: Source, lists: Lists, today: Date) -> List<Reading> {
  text = if source == :plan { lists.plan } else { lists.survey }
  saved = if source == :plan { lists.plan_picks } else { lists.survey_picks }
  var readings = List<Reading>()
  for picks in possible_picks(source, text, saved) {
    readings.push(read_list(source, text, today, picks: picks, meanings: lists.meanings) catch _ {
      continue
    })
  }

  readings
}

// There's just one, unless the list was saved without a pick that it needs.
fn possible_picks(source: Source, text: Str, saved: Picks) -> List<Picks> {
  places_choices(text)
    .filter(choice => saved.places is none or saved.places == choice)
    .flat_map(choice => {
      picks = Picks { ..saved, places: choice }
      if source == :plan { return [picks] }
      question = status_question(text, picks)
      if not question.is_unanswered() { return [picks] }
      question.answers().map(answer => Picks { ..picks, status: answer })
    })
}

fn outdated(reading: Reading, charted: Map<Text, Finding>) -> List<Row> {
  reading.rows.filter(row => charted.get(row.id) != row.finding)
}

// Returns none if the chart is exact.
pub fn rounding_line(rounding: Rounding) -> Text? {
  if rounding == :exact { return none }
  "The totals are rounded to the nearest {rounding.unit}, and each step up or down to a multiple of {rounding.unit}, so that they add up. The annotations and the rows are exact."
}

// Returns none if no meaning is in use.
pub fn meanings_line(lists: Lists) -> Text? {
  if lists.meanings.is_empty() { return none }
  given = statuses_in(lists.survey, lists.survey_picks).filter_map(
    status => lists.meanings.get(status.id).map(meaning => "“{status.text}” as {meaning.word}")
  )
  "The planner reads the survey’s {given.join(", ")}."
}

// Returns none if there's no record.
pub fn records_line(ledger: Ledger) -> Text? {
  count = ledger.entries.count(entry => entry.row.record is not none)
  if count == 0 { return none }
  without = surveyed_without_records(ledger).with_commas()
  "The figures follow {count_of(count, "record")} that the planner made. Without {if count == 1 { "it" } else { "them" }}, the surveyed total is {without}."
}

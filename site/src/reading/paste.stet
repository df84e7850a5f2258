// Turns a pasted list into rows. A line is never dropped or second-guessed without a remark.
import csv
import time { Date }
import ../rules/row_ids { Source, id_of, row_id }
import ../rules/rows { Row, have_distinct_ids, unnamed_site }
import ./columns { Columns, holds_the_places, places_columns }
import ./findings { Reader, read_places }
import ./headings { find_headings, repeats_headings }
import ./lines { Line, Unreadable, are_in_order, split_lines }
import ./meanings { Meanings }
import ./refusals { refusal_of }
import ./sheet { Sheet, lines_to_read }
import ./status_column { Picks, columns_as_picked, heeds_the_status }
import ./totals { is_bare_total, is_campus_total, is_total, is_total_of_rooms }

part accounting

// A record on its line overrules a remark, unless that's only about the row's name.
pub data Remark { line: Int, text: Text, is_about_name: Bool = false }

// `headings` are those of the columns that were used.
pub type Reading {
  pub readonly rows: List<Row> = [],
  pub readonly remarks: List<Remark> = [],
  pub readonly headings: List<Text>,
  // The line on which each building was first given with just these cells.
  first_lines: Map<(Building, List<Text>), Int> = Map(),
  // The building of the latest line that gave one, even if that line was a repeat.
  above: Building? = none,
}

type Building { name: Text, address: Text }

// If the list has several `places_choices`, it's refused unless one of them is picked. So is a
// survey whose `status_question` is unanswered.
pub fn read_list(
  source: Source,
  text: Str,
  today: Date,
  picks: Picks = Picks {},
  meanings: Meanings = Map(),
) -> Reading fails Unreadable {
  claim if succeeds { is_reading_of(result, source, text, picks, today, meanings) }

  // No line becomes two rows, and no id could be one of the other list's.
  claim if succeeds { have_distinct_ids(result.rows) }
  claim if succeeds {
    every row in result.rows { row.id.starts_with(source.letter) }
  }

  if text.is_blank() { fail Unreadable { why: "Paste a list here." } }
  sheet = Sheet.of(source, text, picks)
  if refusal_of(sheet, picks.places) is some(why) { fail Unreadable { why } }

  var reading = Reading { headings: sheet.headings_used(source) }
  for done, line in sheet.titles {
    invariant every title in sheet.titles[..done] { has_remark(reading.remarks, title) }

    reading.remark(line, "It’s above the headings, so it’s left out.")
  }

  if places_columns(sheet.heading.cells).size > 1 and picks.places is some(used) {
    reading.remark(
      sheet.heading,
      "Several columns could hold the places, and “{used}” is the one used.",
    )
  }

  if sheet.question.pick is some(pick) { reading.remark(sheet.heading, pick.remark()) }
  reader = Reader { source, columns: sheet.columns, today, meanings }
  reading.add_all(reader, sheet.body, picks.places)
  if reading.rows.is_empty() {
    fail Unreadable { why: "There are no rows under the headings." }
  }

  reading
}

// Reads a survey without refusing it, since an earlier version may have saved one that `read_list`
// no longer takes.
pub fn survey_rows(text: Str, today: Date, picks: Picks, meanings: Meanings) -> List<Row> {
  claim every row in result { row.record is none }
  claim if lines_to_read(:survey, text, picks) is some((columns, body)) {
    any reading: Reading {
      reading.rows == result
        and is_true_to(reading, Reader { source: :survey, columns, today, meanings }, body)
    }
  }

  sheet = Sheet.of(:survey, text, picks) catch _ { return [] }
  var reading = Reading { headings: [] }
  reader = Reader { source: :survey, columns: sheet.columns, today, meanings }
  reading.add_all(reader, sheet.body, picks.places)
  reading.rows
}

fn Reading.remark(edit self, line: Line, text: Str, is_about_name: Bool = false) {
  @remarks.push(Remark { line: line.number, text, is_about_name })
}

fn Reading.add_all(edit self, reader: Reader, lines: [Line], places_pick: Text?) {
  proved require are_in_order(lines) and @rows.is_empty() and @first_lines.is_empty()
  claim (old @remarks).is_prefix_of(@remarks)
  claim comes_from(@rows, reader, lines) and have_distinct_ids(@rows)
  claim accounts_for(self, reader, lines)

  for at, line in lines {
    invariant comes_from(@rows, reader, lines[..at]) and have_distinct_ids(@rows)
    invariant accounts_for(self, reader, lines[..at])
    invariant every seen, _ in @first_lines {
      any earlier in 0..at { lines[earlier].cells == seen.1 }
    }

    prove every earlier in lines[..at] {
      id_of(reader.source, earlier.number) != id_of(reader.source, line.number)
    }

    @add(reader, line, places_pick)
  }
}

fn Reading.add(edit self, reader: Reader, line: Line, places_pick: Text?) {
  claim (old @rows).is_prefix_of(@rows) and (old @remarks).is_prefix_of(@remarks)
  claim @rows.size <= (old @rows).size + 1
  claim every row in @rows[(old @rows).size..] { is_row_of(row, reader, line) }

  claim if @rows.size == (old @rows).size {
    has_remark(@remarks, line)
      and (is_no_building(line, reader.columns)
        or is_campus_total(line.cells, reader.columns, old @rows)
        or (reader.source == :survey and any seen, _ in old @first_lines { seen.1 == line.cells }))
  }

  claim every seen, _ in @first_lines { (old @first_lines).has(seen) or seen.1 == line.cells }

  if is_total(line.cells, reader.columns) {
    return @remark(line, "It’s a total, so it’s left out.")
  }

  if repeats_headings(line, reader.columns, @headings, places_pick) {
    return @remark(line, "It repeats the headings, so it’s left out.")
  }

  var (row, doubt) = read_row(reader, line)
  if is_total_of_rooms(row, @rows) {
    return @remark(line, "It’s the total of rooms that are listed above, so it’s left out.")
  }

  if row.name.is_empty() { @name_after_last(edit row, line) }
  building = Building { name: row.name, address: row.address }
  @above = building

  // The plan's repeats stay, since they're part of the total that it promised.
  first = copy @first_lines.get_or_insert((building, copy line.cells), line.number)
  if reader.source == :survey and first != line.number {
    return @remark(
      line,
      "It repeats line {first} word for word, so it counts once. If it’s another room, name it differently.",
    )
  }

  if doubt is some(text) { @remark(line, text) }
  @rows.push(row)
}

// The row, and any doubt about its finding.
fn read_row(reader: Reader, line: Line) -> (Row, Text?) {
  claim reader.bears_out(result.0.finding, line.cells)

  columns = reader.columns
  cells = line.cells
  verdict = reader.verdict_on(cells)
  row = Row {
    id: row_id(reader.source, line.number),
    name: columns.cell(cells, :name),
    room: columns.cell(cells, :room),
    address: columns.cell(cells, :address),
    note: columns.cell(cells, :note),
    finding: verdict.finding,
  }

  (row, verdict.doubt)
}

// A spreadsheet often names a campus once, and leaves the name blank beside its other rooms.
fn Reading.name_after_last(edit self, edit row: Row, line: Line) {
  row.name = unnamed_site
  if @above is some(above)
      and not row.room.is_empty()
      and (row.address.is_empty() or row.address == above.address) {
    (row.name, row.address) = (above.name, above.address)
  }

  @remark(line, "It has no name, so it’s listed under “{row.name}”.", is_about_name: true)
}

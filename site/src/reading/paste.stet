// Turns a pasted list into rows. A line is never dropped or second-guessed without a remark.
import csv
import time { Date }
import ../rules/row_ids { Source, id_of, row_id }
import ../rules/rows { Finding, Row, have_distinct_ids, unnamed_site }
import ./columns { Columns, holds_the_places, places_columns }
import ./findings
import ./headings { find_headings, starts_again }
import ./lines { Line, Unreadable, are_in_order, split_lines }
import ./meanings { Meanings, as_meant }
import ./refusals { refusal_of }
import ./sheet { Sheet, lines_to_read }
import ./status_column { Picks, columns_as_picked, heeds_the_status }
import ./status_words { casts_doubt }
import ./totals { mentions_total, plain_title, says_total }
import ./visit_cells { is_marked, no_visit_phrases, shows_visit }
import ./words { mentions }

// A record on its line overrules a remark, unless that's only about the row's name.
pub data Remark { line: Int, text: Text, is_about_name: Bool = false }

// `headings` are those of the columns that were used.
pub type Reading {
  pub readonly rows: List<Row> = [],
  pub readonly remarks: List<Remark> = [],
  pub readonly headings: List<Text>,
  // The line on which each building was first given with just these cells.
  first_lines: Map<(Building, List<Text>), Int> = Map(),
  // The building of the latest line that gave one, even if that line was a repeat.
  above: Building? = none,
}

type Building { name: Text, address: Text }

// If the list has several `places_choices`, it's refused unless one of them is picked. So is a
// survey whose `status_question` is unanswered.
pub fn read_list(
  source: Source,
  text: Str,
  today: Date,
  picks: Picks = Picks {},
  meanings: Meanings = Map(),
) -> Reading fails Unreadable {
  claim if succeeds { is_reading_of(result, source, text, picks, today, meanings) }

  // No line becomes two rows, and no id could be one of the other list's.
  claim if succeeds { have_distinct_ids(result.rows) }
  claim if succeeds {
    every row in result.rows { row.id.starts_with(source.letter) }
  }

  if text.is_blank() { fail Unreadable { why: "Paste a list here." } }
  sheet = Sheet.of(source, text, picks)
  if refusal_of(sheet, picks.places) is some(why) { fail Unreadable { why } }

  var reading = Reading { headings: sheet.headings_used(source) }
  for done, line in sheet.titles {
    invariant every title in sheet.titles[..done] { has_remark(reading.remarks, title) }

    reading.remark(line, "It’s above the headings, so it’s left out.")
  }

  if places_columns(sheet.heading.cells).size > 1 and picks.places is some(used) {
    reading.remark(
      sheet.heading,
      "Several columns could hold the places, and “{used}” is the one used.",
    )
  }

  if sheet.question.pick is some(pick) { reading.remark(sheet.heading, pick.remark()) }
  reading.add_all(source, sheet.body, sheet.columns, picks.places, today, meanings)
  if reading.rows.is_empty() {
    fail Unreadable { why: "There are no rows under the headings." }
  }

  reading
}

// Reads a survey without refusing it, since an earlier version may have saved one that `read_list`
// no longer takes.
pub fn survey_rows(text: Str, today: Date, picks: Picks, meanings: Meanings) -> List<Row> {
  claim every row in result { row.record is none }
  claim if lines_to_read(:survey, text, picks) is some((columns, body)) {
    comes_from(result, :survey, body, columns, today, meanings) and any reading: Reading {
      reading.rows == result and accounts_for(reading, :survey, body, columns, today, meanings)
    }
  }

  sheet = Sheet.of(:survey, text, picks) catch _ { return [] }
  var reading = Reading { headings: [] }
  reading.add_all(:survey, sheet.body, sheet.columns, picks.places, today, meanings)
  reading.rows
}

// The places and the status come from the picked columns, no status is overlooked unless she was
// asked, and every line but the headings is accounted for.
spec fn is_reading_of(
  reading: Reading,
  source: Source,
  text: Str,
  picks: Picks,
  today: Date,
  meanings: Meanings,
) -> Bool {
  split_lines(text, csv.guess_separator(text)) returns lines
    and find_headings(lines) is some(at)
    and at < lines.size
    and columns_as_picked(source, lines[at].cells, lines[at + 1..], picks) is some(columns)
    and columns.positions.get(:places) is some(places)
    and holds_the_places(lines[at].cells, picks.places, places)
    and (source == :plan or heeds_the_status(columns, lines[at].cells, lines[at + 1..], picks))
    and (every line in lines[..at] { has_remark(reading.remarks, line) })
    and comes_from(reading.rows, source, lines[at + 1..], columns, today, meanings)
    and accounts_for(reading, source, lines[at + 1..], columns, today, meanings)
}

// No row is made up.
spec fn comes_from(
  rows: [Row],
  source: Source,
  lines: [Line],
  columns: Columns,
  today: Date,
  meanings: Meanings,
) -> Bool {
  every row in rows {
    any line in lines { is_row_of(row, source, line, columns, today, meanings) }
  }
}

// Each line becomes a row, unless there's a reason to leave it out, and then it has a remark.
spec fn accounts_for(
  reading: Reading,
  source: Source,
  lines: [Line],
  columns: Columns,
  today: Date,
  meanings: Meanings,
) -> Bool {
  every at, line in lines {
    has_row(reading.rows, source, line)
      or (has_remark(reading.remarks, line)
        and (is_no_building(line, columns)
          or (any above in 0..=reading.rows.size {
            comes_from(reading.rows[..above], source, lines[..at], columns, today, meanings)
              and is_campus_total(line, columns, reading.rows[..above])
          })
          or (source == :survey and any earlier in 0..at { lines[earlier].cells == line.cells })))
  }
}

// It's a total that gives no name of its own or no address, or it has a heading where its number
// would be. This and `is_campus_total` don't call the code that decides, so that they can judge it.
spec fn is_no_building(line: Line, columns: Columns) -> Bool {
  opaque

  (name, address) = (columns.cell(line.cells, :name), columns.cell(line.cells, :address))
  (name.is_empty() and any cell in line.cells { says_total(cell) })
    or (name.is_empty() and mentions_total(columns.cell(line.cells, :room)))
    or says_total(name)
    or (address.is_empty() and mentions_total(name))
    or (findings.read_places(columns.cell(line.cells, :places)) is none
      and any _, at in places_columns(line.cells) { columns.positions.get(:places) == at })
}

// Its own campus's rooms, among the rows `above`, have at least as many places.
spec fn is_campus_total(line: Line, columns: Columns, above: [Row]) -> Bool {
  opaque

  findings.read_places(columns.cell(line.cells, :places)) is some(places)
    and 0
      < places
      <= campus_places(above, title_on(line, columns), columns.cell(line.cells, :address))
}

// A total's title is its rooms' name and then a word for a total. Any address it gives is theirs.
spec fn campus_places(rows: [Row], title: Str, address: Str) -> Int {
  opaque

  rows.sum(
    row => if (address.is_empty() or row.address == address)
        and title.strip_prefix(row.name) is some(rest)
        and says_total(rest)
        and not mentions_total(row.title())
        and row.finding is :promised(places) | :counted(places) {
      places
    } else {
      0
    }
  )
}

spec fn is_row_of(
  row: Row,
  source: Source,
  line: Line,
  columns: Columns,
  today: Date,
  meanings: Meanings,
) -> Bool {
  row.id == id_of(source, line.number)
    and row.record is none
    and is_named_from(row, line.cells, columns)
    and is_read_from(row.finding, source, line.cells, columns, today, meanings)
}

// Only a line with no name may take its name and its address from elsewhere.
spec fn is_named_from(row: Row, cells: [Text], columns: Columns) -> Bool {
  opaque

  name = columns.cell(cells, :name)
  row.room == columns.cell(cells, :room)
    and (name.is_empty() or (row.name == name and row.address == columns.cell(cells, :address)))
}

spec fn has_row(rows: [Row], source: Source, line: Line) -> Bool {
  any row in rows { row.id == id_of(source, line.number) }
}

spec fn has_remark(remarks: [Remark], line: Line) -> Bool {
  any remark in remarks { remark.line == line.number }
}

fn Reading.remark(edit self, line: Line, text: Str, is_about_name: Bool = false) {
  @remarks.push(Remark { line: line.number, text, is_about_name })
}

fn Reading.add_all(
  edit self,
  source: Source,
  lines: [Line],
  columns: Columns,
  pick: Text?,
  today: Date,
  meanings: Meanings,
) {
  proved require are_in_order(lines) and @rows.is_empty() and @first_lines.is_empty()
  claim (old @remarks).is_prefix_of(@remarks)
  claim comes_from(@rows, source, lines, columns, today, meanings) and have_distinct_ids(@rows)
  claim accounts_for(self, source, lines, columns, today, meanings)

  for at, line in lines {
    invariant comes_from(@rows, source, lines[..at], columns, today, meanings)
      and have_distinct_ids(@rows)
    invariant accounts_for(self, source, lines[..at], columns, today, meanings)
    invariant every seen, _ in @first_lines {
      any earlier in 0..at { lines[earlier].cells == seen.1 }
    }

    prove every earlier in lines[..at] {
      id_of(source, earlier.number) != id_of(source, line.number)
    }

    @add(source, line, columns, pick, today, meanings)
  }
}

fn Reading.add(
  edit self,
  source: Source,
  line: Line,
  columns: Columns,
  pick: Text?,
  today: Date,
  meanings: Meanings,
) {
  claim (old @rows).is_prefix_of(@rows) and (old @remarks).is_prefix_of(@remarks)
  claim @rows.size <= (old @rows).size + 1
  claim every row in @rows[(old @rows).size..] {
    is_row_of(row, source, line, columns, today, meanings)
  }

  claim if @rows.size == (old @rows).size {
    has_remark(@remarks, line)
      and (is_no_building(line, columns)
        or is_campus_total(line, columns, old @rows)
        or (source == :survey and any seen, _ in old @first_lines { seen.1 == line.cells }))
  }

  claim every seen, _ in @first_lines { (old @first_lines).has(seen) or seen.1 == line.cells }

  if is_total(line, columns) { return @remark(line, "It’s a total, so it’s left out.") }
  if starts_again(line, columns, @headings)
      and Columns.of(line.cells, pick) is some(again)
      and again.positions.get(:places) == columns.positions.get(:places) {
    return @remark(line, "It repeats the headings, so it’s left out.")
  }

  var (row, doubt) = read_row(source, line, columns, today, meanings)
  if mentions_total(title_on(line, columns)) and @has_rooms_summed_by(row) {
    return @remark(line, "It’s the total of rooms that are listed above, so it’s left out.")
  }

  if row.name.is_empty() { @name_after_last(edit row, line) }
  building = Building { name: row.name, address: row.address }
  @above = building

  // The plan's repeats stay, since they're part of the total that it promised.
  first = copy @first_lines.get_or_insert((building, copy line.cells), line.number)
  if source == :survey and first != line.number {
    return @remark(
      line,
      "It repeats line {first} word for word, so it counts once. If it’s another room, name it differently.",
    )
  }

  if doubt is some(text) { @remark(line, text) }
  @rows.push(row)
}

// A spreadsheet often names a campus once, and leaves the name blank beside its other rooms.
fn Reading.name_after_last(edit self, edit row: Row, line: Line) {
  row.name = unnamed_site
  if @above is some(above)
      and not row.room.is_empty()
      and (row.address.is_empty() or row.address == above.address) {
    (row.name, row.address) = (above.name, above.address)
  }

  @remark(line, "It has no name, so it’s listed under “{row.name}”.", is_about_name: true)
}

// A building such as "Total Fitness" is told from a total by having an address.
fn is_total(line: Line, columns: Columns) -> Bool {
  name = columns.cell(line.cells, :name)
  if name.is_empty() {
    return mentions_total(columns.cell(line.cells, :room))
      or line.cells.any(cell => says_total(cell))
  }

  says_total(name) or (mentions_total(name) and columns.cell(line.cells, :address).is_empty())
}

fn title_on(line: Line, columns: Columns) -> Text {
  plain_title(columns.cell(line.cells, :name), columns.cell(line.cells, :room))
}

// "Elm High, Total" can only be left out if the rooms above have all of its places.
fn Reading.has_rooms_summed_by(self, total: Row) -> Bool {
  claim if result {
    0
      < total.promised() + total.counted()
      <= campus_places(@rows, plain_title(total.name, total.room), total.address)
  }

  title = plain_title(total.name, total.room)
  rooms = @rows.filter(
    room => (total.address.is_empty() or total.address == room.address)
      and title.strip_prefix(room.name) is some(rest)
      and says_total(rest)
      and not mentions_total(room.title())
  )
  0 < total.promised() + total.counted() <= rooms.sum(room => room.promised() + room.counted())
}

// What a line's cells have to say, for its row to have this finding.
spec fn is_read_from(
  finding: Finding,
  source: Source,
  cells: [Text],
  columns: Columns,
  today: Date,
  meanings: Meanings,
) -> Bool {
  opaque

  places = columns.cell(cells, :places)
  if source == :plan {
    return finding == :promised(findings.read_places(places) else 0)
  }

  if columns.visit is some(visit) and not shows_visit(cells.get(visit) else "", today) {
    return finding == :unvisited
  }

  if any at in columns.opposites { at < cells.size and is_marked(cells[at]) } {
    return finding == :unvisited
  }

  status = as_meant(columns.cell(cells, :status), meanings)
  findings.is_borne_out(finding, places, status, columns.cell(cells, :note))
    and (finding != :closed or not denies_closure(cells, columns, today))
}

spec fn denies_closure(cells: [Text], columns: Columns, today: Date) -> Bool {
  (any at in columns.notes { at < cells.size and casts_doubt(cells[at]) })
    or (any at in columns.sign_offs { not shows_visit(cells.get(at) else "", today) })
    or (columns.visit is none and any cell in cells { mentions(cell, no_visit_phrases) })
}

fn read_row(
  source: Source,
  line: Line,
  columns: Columns,
  today: Date,
  meanings: Meanings,
) -> (Row, Text?) {
  claim is_read_from(result.0.finding, source, line.cells, columns, today, meanings)

  cells = line.cells
  verdict = match source {
    :plan => findings.read_promise(columns.cell(cells, :places))
    :survey => read_finding(cells, columns, today, meanings)
  }

  row = Row {
    id: row_id(source, line.number),
    name: columns.cell(cells, :name),
    room: columns.cell(cells, :room),
    address: columns.cell(cells, :address),
    note: columns.cell(cells, :note),
    finding: verdict.finding,
  }

  (row, verdict.doubt)
}

fn read_finding(
  cells: [Text],
  columns: Columns,
  today: Date,
  meanings: Meanings,
) -> findings.Verdict {
  // A row whose visit column doesn't show a visit is never a closure, and never a count.
  claim if columns.visit is some(visit) and not shows_visit(cells.get(visit) else "", today) {
    result.finding is not :closed | :counted(_)
  }

  claim is_read_from(result.finding, :survey, cells, columns, today, meanings)

  (places, note) = (columns.cell(cells, :places), columns.cell(cells, :note))
  status = as_meant(columns.cell(cells, :status), meanings)
  verdict = if columns.visit is some(visit) {
    findings.read_recorded_visit(places, status, note, cells.get(visit) else "", today)
  } else if columns.positions.has(:visit_detail) {
    findings.read_visit(places, status, note)
      .given_visit_detail(columns.cell(cells, :visit_detail), today)
  } else {
    findings.read_visit(places, status, note)
  }

  heed_denials(verdict, cells, columns, today)
}

// The line's other cells can set a finding aside, but can't make one.
fn heed_denials(
  found: findings.Verdict,
  cells: [Text],
  columns: Columns,
  today: Date,
) -> findings.Verdict {
  claim result == found or result.finding == :unvisited
  claim if any at in columns.opposites { at < cells.size and is_marked(cells[at]) } {
    result.finding == :unvisited
  }

  claim result.finding != :closed or not denies_closure(cells, columns, today)

  status = columns.cell(cells, :status)
  var verdict = found
  for at in columns.opposites {
    if cells.get(at) is some(cell) { verdict = verdict.given_opposite(cell) }
  }

  for at in columns.notes {
    if cells.get(at) is some(cell) { verdict = verdict.given_note(status, cell) }
  }

  for at in columns.sign_offs {
    verdict = verdict.given_sign_off(cells.get(at) else "", today)
  }

  prove verdict.finding != :closed
    or every at in columns.sign_offs { shows_visit(cells.get(at) else "", today) }
  prove verdict.finding != :closed
    or every at in columns.notes { at >= cells.size or not casts_doubt(cells[at]) }
  if columns.visit is not none { verdict } else { verdict.given_cells(cells) }
}

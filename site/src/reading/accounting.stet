// What a reading has to be, for the claims in paste.stet.
part of paste

// The places and the status come from the picked columns, no status is overlooked unless she was
// asked, and every line but the headings is accounted for.
spec fn is_reading_of(
  reading: Reading,
  source: Source,
  text: Str,
  picks: Picks,
  today: Date,
  meanings: Meanings,
) -> Bool {
  split_lines(text, csv.guess_separator(text)) returns lines
    and find_headings(lines) is some(at)
    and at < lines.size
    and columns_as_picked(source, lines[at].cells, lines[at + 1..], picks) is some(columns)
    and columns.positions.get(:places) is some(places)
    and holds_the_places(lines[at].cells, picks.places, places)
    and (source == :plan or heeds_the_status(columns, lines[at].cells, lines[at + 1..], picks))
    and (every line in lines[..at] { has_remark(reading.remarks, line) })
    and is_true_to(reading, Reader { source, columns, today, meanings }, lines[at + 1..])
}

spec fn is_true_to(reading: Reading, reader: Reader, body: [Line]) -> Bool {
  comes_from(reading.rows, reader, body) and accounts_for(reading, reader, body)
}

// No row is made up.
spec fn comes_from(rows: [Row], reader: Reader, lines: [Line]) -> Bool {
  every row in rows {
    any line in lines { is_row_of(row, reader, line) }
  }
}

// Each line becomes a row, unless there's a reason to leave it out, and then it has a remark.
spec fn accounts_for(reading: Reading, reader: Reader, lines: [Line]) -> Bool {
  every at, line in lines {
    has_row(reading.rows, reader.source, line)
      or (has_remark(reading.remarks, line)
        and (is_no_building(line, reader.columns)
          or (any above in 0..=reading.rows.size {
            comes_from(reading.rows[..above], reader, lines[..at])
              and is_campus_total(line.cells, reader.columns, reading.rows[..above])
          })
          or (reader.source == :survey
            and any earlier in 0..at { lines[earlier].cells == line.cells })))
  }
}

spec fn is_no_building(line: Line, columns: Columns) -> Bool {
  is_bare_total(line.cells, columns) or has_heading_for_number(line, columns)
}

spec fn has_heading_for_number(line: Line, columns: Columns) -> Bool {
  opaque

  read_places(columns.cell(line.cells, :places)) is none
    and any _, at in places_columns(line.cells) { columns.positions.get(:places) == at }
}

spec fn is_row_of(row: Row, reader: Reader, line: Line) -> Bool {
  row.id == id_of(reader.source, line.number)
    and row.record is none
    and is_named_from(row, line.cells, reader.columns)
    and reader.bears_out(row.finding, line.cells)
}

// Only a line with no name may take its name and its address from elsewhere.
spec fn is_named_from(row: Row, cells: [Text], columns: Columns) -> Bool {
  opaque

  name = columns.cell(cells, :name)
  row.room == columns.cell(cells, :room)
    and (name.is_empty() or (row.name == name and row.address == columns.cell(cells, :address)))
}

spec fn has_row(rows: [Row], source: Source, line: Line) -> Bool {
  any row in rows { row.id == id_of(source, line.number) }
}

spec fn has_remark(remarks: [Remark], line: Line) -> Bool {
  any remark in remarks { remark.line == line.number }
}

// Looks at a survey's lines without refusing it, since an earlier version may have saved one that
// `read_list` no longer takes.
part of paste

// Every line under the headings, by the id that its row would have.
pub fn survey_cells(text: Str, pick: Text?) -> Map<Text, Cells> {
  (columns, body) = body_of(text, pick) else return Map()
  Map.of(body, line => ("{Source.survey.letter}{line.number}", cells_of(line.cells, columns)))
}

fn cells_of(cells: [Text], columns: Columns) -> Cells {
  visits = [Column.visit, :visitor].filter_map(column => columns.positions.get(column))
  Cells {
    name: columns.cell(cells, :name),
    room: columns.cell(cells, :room),
    address: columns.cell(cells, :address),
    places: columns.cell(cells, :places),
    status: columns.cell(cells, :status),
    visits: filled_in(cells, visits + columns.opposites),
    notes: filled_in(cells, columns.notes),
  }
}

fn filled_in(cells: [Text], positions: [Size]) -> List<Text> {
  positions.filter(at => at < cells.size and cells[at] != "").map(at => cells[at]).sorted()
}

pub fn survey_rows(text: Str, today: Date, pick: Text?, meanings: Meanings) -> List<Row> {
  claim every row in result { row.record is none }

  (columns, body) = body_of(text, pick) else return []
  var reading = Reading { headings: [] }
  reading.add_all(:survey, body, columns, pick, today, meanings)
  reading.rows
}

fn body_of(text: Str, pick: Text?) -> (Columns, Lines)? {
  var lines: List<Line> = split_lines(text, csv.guess_separator(text)) catch _ { return none }
  at = try find_headings(lines)
  columns = try Columns.of(lines[at].cells, pick)
  lines.remove_range(0, at + 1)
  (columns, lines)
}

// Looks at a survey's lines without refusing it, since an earlier version may have saved one that
// `read_list` no longer takes.
part of paste

// Every line under the headings, by the id that its row would have.
pub fn survey_cells(text: Str, picks: Picks) -> Map<Text, Cells> {
  // The claims on records speak of these cells, so a line that had none would escape them.
  claim if lines_to_read(text, picks) is some((columns, body)) {
    has_cells_of(result, body, columns)
  }

  (columns, body) = body_of(text, picks) else return Map()
  cells_by_id(body, columns)
}

fn cells_by_id(body: [Line], columns: Columns) -> Map<Text, Cells> {
  proved require are_in_order(body)
  claim has_cells_of(result, body, columns)

  prove every i, line in body {
    every j in 0..i {
      id_of(:survey, body[j].number) != id_of(:survey, line.number)
    }
  }

  Map.of(body, line => (row_id(:survey, line.number), cells_of(line.cells, columns)))
}

spec fn has_cells_of(found: Map<Text, Cells>, body: [Line], columns: Columns) -> Bool {
  every line in body {
    any id, cells in found {
      id == id_of(:survey, line.number) and cells == cells_of(line.cells, columns)
    }
  }
}

fn cells_of(cells: [Text], columns: Columns) -> Cells {
  visits = [columns.visit, columns.positions.get(:visit_detail)].filter_map(at => at)
  Cells {
    name: columns.cell(cells, :name),
    room: columns.cell(cells, :room),
    address: columns.cell(cells, :address),
    places: columns.cell(cells, :places),
    status: columns.cell(cells, :status),
    visits: filled_in(cells, visits + columns.opposites),
    notes: filled_in(cells, columns.notes),
  }
}

fn filled_in(cells: [Text], positions: [Size]) -> List<Text> {
  positions.filter(at => at < cells.size and cells[at] != "").map(at => cells[at]).sorted()
}

pub fn survey_rows(text: Str, today: Date, picks: Picks, meanings: Meanings) -> List<Row> {
  claim every row in result { row.record is none }
  claim if lines_to_read(text, picks) is some((columns, body)) {
    comes_from(result, :survey, body, columns, today, meanings) and any reading: Reading {
      reading.rows == result and accounts_for(reading, :survey, body, columns, today, meanings)
    }
  }

  (columns, body) = body_of(text, picks) else return []
  var reading = Reading { headings: [] }
  reading.add_all(:survey, body, columns, picks.places, today, meanings)
  reading.rows
}

// The columns and the lines that `read_list` is proved to read.
spec fn lines_to_read(text: Str, picks: Picks) -> (Columns, [Line])? {
  if split_lines(text, csv.guess_separator(text)) returns lines
      and find_headings(lines) is some(at)
      and at < lines.size
      and columns_as_picked(:survey, lines[at].cells, lines[at + 1..], picks) is some(columns) {
    (columns, lines[at + 1..])
  } else {
    none
  }
}

fn body_of(text: Str, picks: Picks) -> (Columns, Lines)? {
  claim result == lines_to_read(text, picks)

  var lines: List<Line> = split_lines(text, csv.guess_separator(text)) catch _ { return none }
  at = try find_headings(lines)
  usual = try Columns.of(lines[at].cells, picks.places)
  columns = question_on(:survey, lines[at].cells, lines[at + 1..], usual, picks.status)
    .applied_to(usual, lines[at].cells)
  lines.remove_range(0, at + 1)
  (columns, lines)
}

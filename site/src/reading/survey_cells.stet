// What a survey's lines say, even if it's one that an earlier version saved and `read_list` no
// longer takes.
import ../rules/row_ids { id_of, row_id }
import ../rules/rows { Cells }
import ./columns { Columns }
import ./lines { Line, are_in_order }
import ./sheet { Sheet, lines_to_read }
import ./status_column { Picks }

// Every line under the headings, by the id that its row would have.
pub fn survey_cells(text: Str, picks: Picks) -> Map<Text, Cells> {
  // The claims on records speak of these cells, so a line that had none would escape them.
  claim if lines_to_read(:survey, text, picks) is some((columns, body)) {
    has_cells_of(result, body, columns)
  }

  sheet = Sheet.of(:survey, text, picks) catch _ { return Map() }
  cells_by_id(sheet.body, sheet.columns)
}

fn cells_by_id(body: [Line], columns: Columns) -> Map<Text, Cells> {
  proved require are_in_order(body)
  claim has_cells_of(result, body, columns)

  prove every i, line in body {
    every j in 0..i {
      id_of(:survey, body[j].number) != id_of(:survey, line.number)
    }
  }

  Map.of(body, line => (row_id(:survey, line.number), cells_of(line.cells, columns)))
}

spec fn has_cells_of(found: Map<Text, Cells>, body: [Line], columns: Columns) -> Bool {
  every line in body {
    any id, cells in found {
      id == id_of(:survey, line.number) and cells == cells_of(line.cells, columns)
    }
  }
}

fn cells_of(cells: [Text], columns: Columns) -> Cells {
  visits = [columns.visit, columns.positions.get(:visit_detail)].filter_map(at => at)
  Cells {
    name: columns.cell(cells, :name),
    room: columns.cell(cells, :room),
    address: columns.cell(cells, :address),
    places: columns.cell(cells, :places),
    status: columns.cell(cells, :status),
    visits: filled_in(cells, visits + columns.opposites),
    notes: filled_in(cells, columns.notes),
  }
}

fn filled_in(cells: [Text], positions: [Size]) -> List<Text> {
  positions.filter(at => at < cells.size and cells[at] != "").map(at => cells[at]).sorted()
}

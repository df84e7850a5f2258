// A list is refused if reading it would go wrong without a sign.
import ./columns { Column, Columns }
import ./findings { read_places }
import ./headings { starts_again }
import ./lines { Line }
import ./sheet { Sheet }

// What the planner has to put right first, or none if the sheet can be read.
pub fn refusal_of(sheet: Sheet, places_pick: Text?) -> Text? {
  if sheet.separator == ','
      and sheet.body.first_where(line => has_stray_comma(line, sheet.heading, sheet.columns))
        is some(line) {
    return "Line {line.number} seems to have a comma inside a cell. Put that cell in quotes."
  }

  if sheet.body.first_where(line => heads_other_columns(line, sheet, places_pick)) is some(line) {
    return "Line {line.number} has headings for other columns. Give the whole list the same ones."
  }

  if sheet.question.is_unanswered() { return "Say which column holds the status to use this list." }
  none
}

// Without this, a capacity of 1,200 that has no quotes would be read as 1.
fn has_stray_comma(line: Line, heading: Line, columns: Columns) -> Bool {
  if line.cells[min(heading.cells.size, line.cells.size)..].any(cell => not cell.is_empty()) {
    return true
  }

  after_places = (columns.positions.get(:places) else return false) + 1
  cell = line.cells.get(after_places) else return false

  // Each comma too many could have pushed the number, or its end, one cell along.
  for pushed in 0..line.cells.size - heading.cells.size {
    if read_places(line.cells[after_places + pushed]) is not none { return true }
  }

  holds_words =
    [Column.status, :note, :address].any(column => columns.positions.get(column) == after_places)
  holds_words and cell.size == 3 and cell.parse_digits(10) is not none
}

// Without this, a second sheet would be read by the first one's columns.
fn heads_other_columns(line: Line, sheet: Sheet, places_pick: Text?) -> Bool {
  starts_again(line, sheet.usual, sheet.heading.cells)
    and (Columns.of(line.cells, places_pick) != sheet.usual or not sheet.question.fits(line.cells))
}

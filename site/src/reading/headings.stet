// Finds the line of a list that has its headings, and any line that has them again.
import ./columns { Columns, places_columns }
import ./findings { read_places }
import ./lines { Line }
import ./words { words_of }

const max_title_lines = 10

const quantity_words: List<Str> = [
  "about", "approx", "est", "to", "or", "so", "more", "cots", "places", "spaces", "beds", "people",
]

// A title may come first, and may have words like "site" and "capacity" in it. So the headings are
// the line that names the most columns, and then the fullest, before the numbers begin.
pub fn find_headings(lines: [Line]) -> Size? {
  var candidates = List<(Int, Int, Size)>(), latest: (Columns, Int)? = none
  for at, line in lines[..min(lines.size, max_title_lines + 1)] {
    filled = line.cells.count(cell => cell != "")
    if latest is some((above, width))
        and is_quantity(above.cell(line.cells, :places), may_be_year: filled > width) {
      break
    }

    any_pick =
      places_columns(line.cells).keys().first_where(cell => not is_quantity(cell)) else continue
    columns = Columns.of(line.cells, any_pick) else continue
    candidates.push((-columns.taken().size, -filled, at))
    latest = (columns, filled)
  }

  candidates.min().map(best => best.2)
}

// "80 cots" and "80 or so" are quantities, but "72-hour capacity" and "2026 cots" are headings.
fn is_quantity(cell: Str, may_be_year: Bool = true) -> Bool {
  words = words_of(cell).filter(word => not quantity_words.has(word))
  numbers = words.filter_map(word => word.parse_digits(10))
  numbers.size == words.size and numbers.any(number => not may_be_year or number is not 1990..=2099)
}

// A second sheet may have been pasted under the first, whose headings are `known`.
pub fn starts_again(line: Line, columns: Columns, known: [Text]) -> Bool {
  read_places(columns.cell(line.cells, :places)) is none
    and columns.are_headed_by(line.cells, known)
}

// Such a line can be left out, since its places are where the first sheet has them.
pub fn repeats_headings(line: Line, columns: Columns, known: [Text], places_pick: Text?) -> Bool {
  starts_again(line, columns, known)
    and Columns.of(line.cells, places_pick) is some(again)
    and again.positions.get(:places) == columns.positions.get(:places)
}

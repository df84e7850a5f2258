// Splits pasted text into lines of cells.
import csv
import unicode

pub data Unreadable { why: Text }

// Blank lines are left out, but have their numbers.
pub data Line { number: Int, cells: List<Text> }

// The ids rely on this. The CSV reader claims nothing about its line numbers, so it's a guard.
pub type Lines = List<Line> where are_in_order(it)

pub fn are_in_order(lines: [Line]) -> Bool {
  claim result == every later in 0..lines.size {
    every earlier in 0..later { lines[earlier].number < lines[later].number }
  }

  for at in 1..lines.size {
    if lines[at - 1].number >= lines[at].number { return false }
  }

  true
}

pub fn split_lines(text: Str, separator: csv.Separator) -> Lines fails Unreadable {
  leniency = csv.Leniency { quotes: :allow_bare, trim_around_quotes: true }

  // A file's lines are counted as the box shows them, where a CR ends one even inside quotes.
  repaired = csv.repair(text.replace("\r\n", "\n").replace("\r", "\n"), separator, leniency)
  var reader = csv.reader(repaired, separator), lines = List<Line>()
  loop {
    has_row = reader.next() catch error {
      fail Unreadable { why: "Line {error.line} can’t be read. Check its quotation marks." }
    }

    if not has_row { return lines }
    cells = reader.row.map(cell => "{unicode.trim(cell)}")
    if cells.any(cell => not cell.is_empty()) { lines.push(Line { number: reader.line, cells }) }
  }
}

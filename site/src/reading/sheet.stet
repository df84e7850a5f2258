// The steps from a list's text to its columns, which every way of reading it begins with.
import csv
import ../rules/row_ids { Source }
import ./columns { Columns, heading_at, places_columns }
import ./headings { find_headings }
import ./lines { Line, Lines, Unreadable, split_lines }
import ./status_column { Picks, StatusQuestion, columns_as_picked, question_on }

pub data Sheet {
  separator: csv.Separator,
  // The lines above the headings.
  titles: List<Line>,
  heading: Line,
  body: Lines,
  // The columns that the headings and the pick of places would give.
  usual: Columns,
  question: StatusQuestion,
  // The columns to read, which follow any answer to the question.
  columns: Columns,
}

// It fails only if there's no telling what the columns are. refusals.stet has the other reasons to
// refuse a list.
pub fn Sheet.of(source: Source, text: Str, picks: Picks) -> Sheet fails Unreadable {
  claim succeeds == (lines_to_read(source, text, picks) is not none)
  claim if succeeds {
    lines_to_read(source, text, picks) == (result.columns, result.body)
  }

  separator = csv.guess_separator(text)
  var lines: List<Line> = split_lines(text, separator)
  at = find_headings(lines) else fail Unreadable {
    why: "Include the row of headings. It needs at least “Name” and “Capacity”.",
  }

  usual = Columns.of(lines[at].cells, picks.places)
    else fail Unreadable { why: "Pick one of these columns to use this list." }
  question = question_on(source, lines[at].cells, lines[at + 1..], usual, picks.status)
  columns = question.applied_to(usual, lines[at].cells)
  (titles, heading): (List<Line>, Line) = (lines[..at], copy lines[at])
  lines.remove_range(0, at + 1)
  Sheet { separator, titles, heading, body: lines, usual, question, columns }
}

// The columns and the lines that `read_list` is proved to read.
pub spec fn lines_to_read(source: Source, text: Str, picks: Picks) -> (Columns, [Line])? {
  if split_lines(text, csv.guess_separator(text)) returns lines
      and find_headings(lines) is some(at)
      and at < lines.size
      and columns_as_picked(source, lines[at].cells, lines[at + 1..], picks) is some(columns) {
    (columns, lines[at + 1..])
  } else {
    none
  }
}

// The columns of a list that could hold its places.
pub fn places_choices(text: Str) -> List<Text> {
  lines = split_lines(text, csv.guess_separator(text)) catch _ { return [] }
  at = find_headings(lines) else return []
  places_columns(lines[at].cells).keys()
}

// Which columns go unread depends on the pick of places, so nothing is asked until that's made.
pub fn status_question(survey: Str, picks: Picks) -> StatusQuestion {
  (Sheet.of(:survey, survey, picks) catch _ { return StatusQuestion {} }).question
}

pub fn Sheet.headings_used(self, source: Source) -> List<Text> {
  taken = @columns.taken()
  others = @columns.notes + @columns.opposites + @columns.sign_offs
  used = match source {
    :plan =>
      @columns.positions.filter((column, _) => column is not :status | :visit_detail).values()
    :survey => taken + others.filter(at => not taken.has(at))
  }

  used.sorted().map(at => heading_at(@heading.cells, at))
}

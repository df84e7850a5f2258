// Reads what a row found from the words that people typed. Anything doubtful is read as unvisited,
// so that it shows as unconfirmed and never as closed.
import time { Date }
import ../rules/row_ids { Source }
import ../rules/rows { Finding, Places }
import ../wording { count_of }
import ./columns { Columns }
import ./meanings { Meanings, as_meant }
import ./status_words {
  casts_doubt, closed_statuses, is_no_visit, is_plain_no, open_statuses, says_closed,
  suggests_hearsay,
}
import ./visit_cells { denies_outright, is_booking, is_marked, no_visit_phrases, shows_visit }
import ./words { is_one_of, mentions, words_of }

// `doubt` is a sentence for the planner, if the row couldn't be taken at its word.
pub data Verdict { finding: Finding, doubt: Text? = none }

// All that decides what one list's lines are read as having found.
pub data Reader { source: Source, columns: Columns, today: Date, meanings: Meanings }

pub fn Reader.verdict_on(self, cells: [Text]) -> Verdict {
  claim @bears_out(result.finding, cells)

  match @source {
    :plan => read_promise(@columns.cell(cells, :places))
    :survey => @read_finding(cells)
  }
}

fn Reader.read_finding(self, cells: [Text]) -> Verdict {
  proved require @source == :survey

  // A row whose visit column doesn't show a visit is never a closure, and never a count.
  claim if @columns.visit is some(visit) and not shows_visit(cells.get(visit) else "", @today) {
    result.finding is not :closed | :counted(_)
  }

  claim @bears_out(result.finding, cells)

  (places, note) = (@columns.cell(cells, :places), @columns.cell(cells, :note))
  status = as_meant(@columns.cell(cells, :status), @meanings)
  verdict = if @columns.visit is some(visit) {
    read_recorded_visit(places, status, note, cells.get(visit) else "", @today)
  } else if @columns.positions.has(:visit_detail) {
    read_visit(places, status, note).given_visit_detail(@columns.cell(cells, :visit_detail), @today)
  } else {
    read_visit(places, status, note)
  }

  @heed_denials(verdict, cells)
}

// The line's other cells can set a finding aside, but can't make one.
fn Reader.heed_denials(self, found: Verdict, cells: [Text]) -> Verdict {
  claim result == found or result.finding == :unvisited
  claim if any at in @columns.opposites { at < cells.size and is_marked(cells[at]) } {
    result.finding == :unvisited
  }

  claim result.finding != :closed or not @denies_closure(cells)

  status = @columns.cell(cells, :status)
  var verdict = found
  for at in @columns.opposites {
    if cells.get(at) is some(cell) { verdict = verdict.given_opposite(cell) }
  }

  for at in @columns.notes {
    if cells.get(at) is some(cell) { verdict = verdict.given_note(status, cell) }
  }

  for at in @columns.sign_offs {
    verdict = verdict.given_sign_off(cells.get(at) else "", @today)
  }

  prove verdict.finding != :closed
    or every at in @columns.sign_offs { shows_visit(cells.get(at) else "", @today) }
  prove verdict.finding != :closed
    or every at in @columns.notes { at >= cells.size or not casts_doubt(cells[at]) }
  if @columns.visit is not none { verdict } else { verdict.given_cells(cells) }
}

// What a line's cells have to say, for its row to have this finding.
pub spec fn Reader.bears_out(self, finding: Finding, cells: [Text]) -> Bool {
  opaque

  places = @columns.cell(cells, :places)
  if @source == :plan { return finding == :promised(read_places(places) else 0) }

  if @columns.visit is some(visit) and not shows_visit(cells.get(visit) else "", @today) {
    return finding == :unvisited
  }

  if any at in @columns.opposites { at < cells.size and is_marked(cells[at]) } {
    return finding == :unvisited
  }

  status = as_meant(@columns.cell(cells, :status), @meanings)
  is_borne_out(finding, places, status, @columns.cell(cells, :note))
    and (finding != :closed or not @denies_closure(cells))
}

spec fn Reader.denies_closure(self, cells: [Text]) -> Bool {
  (any at in @columns.notes { at < cells.size and casts_doubt(cells[at]) })
    or (any at in @columns.sign_offs { not shows_visit(cells.get(at) else "", @today) })
    or (@columns.visit is none and any cell in cells { mentions(cell, no_visit_phrases) })
}

// Reads a whole number such as "1,200", "~350" or "80 cots". A range or a sum isn't one.
pub fn read_places(cell: Str) -> Places? {
  var text = cell.lower_ascii()
  for filler in ["approx.", "approx", "about", "est.", "~", "cots", "places", "people", "beds"] {
    text = text.replace(filler, " ")
  }

  groups = text.trim().split(',').list()
  if groups[1..].any(group => group.size != 3) { return none }
  Places.of(try groups.join("").parse_digits(10))
}

fn read_promise(places_cell: Str) -> Verdict {
  claim result.finding == :promised(read_places(places_cell) else 0)
  claim (result.doubt is none) == (read_places(places_cell) is not none)

  if read_places(places_cell) is some(places) { return Verdict { finding: :promised(places) } }
  Verdict { finding: :promised(0), doubt: "{no_number(places_cell)}, so it promises none." }
}

fn no_number(cell: Str) -> Text {
  if cell.is_blank() { "It has no number of places" } else { "“{cell}” isn’t a number of places" }
}

// A count is the number in its cell. A closure needs a status that says so and nothing more, or
// else no status, and such a word in place of the number or as the note.
spec fn is_borne_out(finding: Finding, places_cell: Str, status_cell: Str, note: Str) -> Bool {
  match finding {
    :promised(_) => false
    :counted(places) => read_places(places_cell) == places
    :closed if not status_cell.is_blank() => says_closed(status_cell)
    :closed => says_closed(places_cell) or says_closed(note)
    :unvisited => true
  }
}

fn read_visit(places_cell: Str, status_cell: Str, note: Str) -> Verdict {
  claim is_borne_out(result.finding, places_cell, status_cell, note)

  // A status that says nobody went is believed, whatever the number is.
  claim if not status_cell.is_blank() and mentions(status_cell, no_visit_phrases) {
    result.finding == :unvisited
  }

  places = read_places(places_cell)
  status = status_in(places_cell, status_cell, note)
  if is_no_visit(status) { return Verdict { finding: :unvisited } }

  if not status.is_empty() and is_one_of(status, closed_statuses) {
    if suggests_hearsay("{places_cell} {note}") {
      return doubted("It says “{status}”, but suggests that nobody saw that")
    }

    return Verdict { finding: :closed }
  }

  if not is_one_of(status, open_statuses) { return doubted("“{status}” isn’t a clear finding") }
  count = places else return doubted(no_number(places_cell))
  Verdict { finding: :counted(count) }.given_note(status, note)
}

// For a survey that says in a column of its own whether anyone went, or when.
fn read_recorded_visit(
  places_cell: Str,
  status_cell: Str,
  note: Str,
  visit_cell: Str,
  today: Date,
) -> Verdict {
  // Without a visit, a row is neither a closure nor a count, whatever else it says.
  claim if not shows_visit(visit_cell, today) { result.finding == :unvisited }

  // A number is never set aside in silence.
  claim if not shows_visit(visit_cell, today) and read_places(places_cell) is not none {
    result.doubt is not none
  }

  // A visit overrules nothing.
  claim if shows_visit(visit_cell, today) { result == read_visit(places_cell, status_cell, note) }

  verdict = read_visit(places_cell, status_cell, note)
  if shows_visit(visit_cell, today) { return verdict }
  if is_one_of(status_in(places_cell, status_cell, note), closed_statuses) {
    return doubted_closure(visit_cell)
  }

  if read_places(places_cell) is some(places) {
    return doubted("It gives {count_of(places, "place")}, but its visit column {says(visit_cell)}")
  }

  Verdict { finding: :unvisited, doubt: if is_plain_no(visit_cell) { none } else { verdict.doubt } }
}

// For a column such as "Visited by". Any name or detail will do, so the cell has to deny the visit.
fn Verdict.given_visit_detail(self, cell: Str, today: Date) -> Verdict {
  claim result == self or (result.finding == :unvisited and result.doubt is not none)
  claim if is_plain_no(cell) { result.finding is not :closed | :counted(_) }
  claim if casts_doubt(cell) or is_booking(cell, today) { result.finding != :closed }

  match @finding {
    :counted(places) if is_plain_no(cell) =>
      doubted("It gives {count_of(places, "place")}, but nobody went")
    :closed if is_plain_no(cell) => doubted("It’s marked as closed, but nobody went")
    :closed if words_of(cell).is_empty() or suggests_hearsay(cell) =>
      doubted("It’s marked as closed, but no visit is recorded")
    :closed if is_booking(cell, today) => doubted_closure(cell)
    else => self
  }
}

// With no column for whether or when, any cell may say that nobody went.
fn Verdict.given_cells(self, cells: [Text]) -> Verdict {
  claim result == self or (result.finding == :unvisited and result.doubt is not none)
  claim if any cell in cells { mentions(cell, no_visit_phrases) } { result.finding != :closed }
  claim if any cell in cells { denies_outright(cell) } { result.finding is not :counted(_) }

  denial = match @finding {
    :closed => cells.first_where(cell => mentions(cell, no_visit_phrases))
    :counted(_) => cells.first_where(cell => denies_outright(cell))
    else => none
  }

  if denial is some(cell) { doubted("One of its cells says “{cell}”") } else { self }
}

// For a column that asks the opposite, such as "Not visited".
fn Verdict.given_opposite(self, cell: Str) -> Verdict {
  claim if is_marked(cell) { result.finding == :unvisited } else { result == self }

  if @finding == :unvisited or not is_marked(cell) { return self }
  doubted("It has “{cell}” in a column for missed visits")
}

// For a column such as "Verified", which can deny a closure but never a number.
fn Verdict.given_sign_off(self, cell: Str, today: Date) -> Verdict {
  claim if @finding == :closed and not shows_visit(cell, today) {
    result.finding == :unvisited and result.doubt is not none
  } else {
    result == self
  }

  if @finding == :closed and not shows_visit(cell, today) { doubted_closure(cell) } else { self }
}

// A note can deny a closure, or a number that has no status.
fn Verdict.given_note(self, status_cell: Str, note: Str) -> Verdict {
  claim result == self or result.finding == :unvisited
  claim if casts_doubt(note) { result.finding != :closed }

  can_deny = @finding == :closed or (@finding is :counted(_) and status_cell.is_blank())
  if can_deny and mentions(note, no_visit_phrases) {
    doubted("Its note says that nobody went")
  } else if @finding == :closed and suggests_hearsay(note) {
    doubted("It’s marked as closed, but its note suggests that nobody saw that")
  } else {
    self
  }
}

// People often write the status where the number would go, or explain a zero in the notes.
fn status_in(places_cell: Str, status_cell: Str, note: Str) -> Str {
  if not status_cell.is_blank() { return status_cell }
  places = read_places(places_cell)
  if (places == 0 or places_cell.is_blank()) and mentions(note, closed_statuses) { return note }
  if places is none { places_cell } else { "" }
}

fn says(cell: Str) -> Text {
  if cell.is_blank() { "is blank" } else { "says “{cell}”" }
}

fn doubted_closure(visit_cell: Str) -> Verdict {
  doubted("It’s marked as closed, but its visit column {says(visit_cell)}")
}

fn doubted(why: Str) -> Verdict {
  Verdict { finding: :unvisited, doubt: "{why}, so it’s read as not visited." }
}

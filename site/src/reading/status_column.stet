// No heading can settle which column holds a survey's status. So the planner is asked whenever one
// that would go unread has a cell that's plainly a status.
import json { Json }
import ../rules/row_ids { Source }
import ./columns { Columns, heading_at, is_about_something_else, label_of }
import ./headings { starts_again }
import ./lines { Line }
import ./status_words { is_plain_status }

// `no_column` has the choices that she turned down, sorted so that it's no change to move one.
pub type StatusPick = column(Text) | no_column(List<Text>)
pub StatusPick is Json

// The columns that she chose for a list, by their headings. Only the survey has a status.
pub data Picks { places: Text? = none, status: StatusPick? = none }

// `choices` has the position of each column to offer, and is empty if there's nothing to ask.
// `pick` is her answer, for as long as that lasts.
pub data StatusQuestion { choices: Map<Text, Size> = Map(), pick: StatusPick? = none }

pub fn StatusQuestion.is_unanswered(self) -> Bool { @pick is none and not @choices.is_empty() }

pub fn StatusQuestion.answers(self) -> List<StatusPick> {
  labels = @choices.keys()
  labels.map(label => StatusPick.column(label)) + [StatusPick.no_column(labels.sorted())]
}

// `usual` has the columns that the headings alone would give.
pub fn question_on(
  source: Source,
  headings: [Text],
  body: [Line],
  usual: Columns,
  pick: StatusPick?,
) -> StatusQuestion {
  claim result.pick is none or result.pick == pick
  claim every label, at in result.choices { label == label_of(headings, at) }
  claim if result.pick is some(:column(label)) { result.choices.has(label) }
  claim if source == :survey and result.choices.is_empty() {
    overlooks_no_status(usual, headings, body)
  }

  if source == :plan { return StatusQuestion {} }
  width = max(body.map(line => line.cells.size).max() else 0, headings.size)
  all = List.filled_by(width, at => Size(at))
  unread = all.filter(at => has_unread_status(at, usual, headings, body))
  offered = all.filter(at => unread.has(at) or usual.positions.get(:status) == at)
  if pick is some(given) {
    named = given.labels()
    choices =
      labeled(all.filter(at => offered.has(at) or named.has(label_of(headings, at))), headings)
    if given.lasts_among(choices.keys()) { return StatusQuestion { choices, pick } }
  }

  if unread.is_empty() { return StatusQuestion {} }
  StatusQuestion { choices: labeled(offered, headings) }
}

fn has_unread_status(at: Size, usual: Columns, headings: [Text], body: [Line]) -> Bool {
  not usual.reads(at)
    and not is_about_something_else(heading_at(headings, at))
    and body.any(
      line => at < line.cells.size
        and is_plain_status(line.cells[at])
        and not starts_again(line, usual, headings)
    )
}

pub spec fn columns_as_picked(
  source: Source,
  headings: [Text],
  body: [Line],
  picks: Picks,
) -> Columns? {
  usual = try Columns.of(headings, picks.places)
  question_on(source, headings, body, usual, picks.status).applied_to(usual, headings)
}

// Either the status is where she said that it is, or there was nothing to ask her.
pub spec fn heeds_the_status(
  columns: Columns,
  headings: [Text],
  body: [Line],
  picks: Picks,
) -> Bool {
  opaque

  overlooks_no_status(columns, headings, body) or match picks.status {
    some(:column(label)) =>
      columns.positions.get(:status) is some(at) and label_of(headings, at) == label
    some(:no_column(_)) => not columns.positions.has(:status)
    none => false
  }
}

// Each cell that's plainly a status is read, unless it's known to be about something else.
spec fn overlooks_no_status(columns: Columns, headings: [Text], body: [Line]) -> Bool {
  every line in body {
    every at, cell in line.cells {
      not is_plain_status(cell)
        or columns.reads(at)
        or is_about_something_else(heading_at(headings, at))
        or starts_again(line, columns, headings)
    }
  }
}

fn labeled(positions: [Size], headings: [Text]) -> Map<Text, Size> {
  Map.of(positions, at => (label_of(headings, at), at))
}

fn StatusPick.labels(self) -> List<Text> {
  match self {
    :column(label) => [label]
    :no_column(labels) => labels
  }
}

// Turning down some columns says nothing of another, so she's asked again if one comes.
fn StatusPick.lasts_among(self, choices: [Text]) -> Bool {
  match self {
    :column(label) => choices.has(label)
    :no_column(labels) => not labels.is_empty() and labels == choices.sorted()
  }
}

fn StatusQuestion.picked_at(self) -> Size? {
  if @pick is some(:column(label)) { @choices.get(label) } else { none }
}

pub fn StatusQuestion.applied_to(self, usual: Columns, headings: [Text]) -> Columns {
  claim result.positions.get(:places) == usual.positions.get(:places)
  claim if @pick is none { result == usual } else { result.positions.get(:status) == @picked_at() }

  if @pick is none { usual } else { usual.with_status(@picked_at(), headings) }
}

// Whether a second sheet's `headings` have the picked column in the same place.
pub fn StatusQuestion.fits(self, headings: [Text]) -> Bool {
  at = @picked_at() else return true
  @pick == :column(label_of(headings, at))
}

pub fn StatusPick.remark(self) -> Text {
  match self {
    :column(label) => "“{label}” is the column used for the status."
    :no_column(_) => "A column could hold the status, but none is used for it."
  }
}

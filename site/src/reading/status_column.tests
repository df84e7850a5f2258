// Draws surveys whose statuses may be in any column.
import ./fixtures { today }
import ./paste { Unreadable, read_list }

// The best of these that a survey has is read unasked.
const status_headings: List<Str> = [
  "Status",
  "Status (open/closed/no access)",
  "Plan status",
  "Survey result",
]

const unknown_headings: List<Str> = [
  "Findings", "Outcome", "Open/Closed", "Status code", "Status on arrival", "ShelterStatus", "Pool",
  "Inspector findings", "",
]

const other_subjects: List<Str> = ["Road status", "Kitchen", "Generator condition", "Team name"]

const plain_statuses: List<Str> = [
  "Open", "OPEN", "No access", "Not visited", "Closed", "closed.", "Demolished", "Torn down",
]

const other_cells: List<Str> = ["", "OK", "Open late", "Road closed", "Closed?", "Dunmore", "12"]

type Drawn { heading: u8, cell: u8, is_plain: Bool, is_on_second_line: Bool }

fn one_of(choices: [Str], number: u8) -> Text { choices[Int(number) % choices.size] }

fn Drawn.title(self) -> Text {
  one_of(status_headings + unknown_headings + other_subjects, @heading)
}

fn Drawn.says(self, is_second_line: Bool) -> Text {
  if is_second_line != @is_on_second_line { return "" }
  one_of(if @is_plain { plain_statuses } else { other_cells }, @cell)
}

fn survey_with(columns: [Drawn]) -> Text {
  [
    "Name\tCots{columns.map(column => "\t{column.title()}").join("")}",
    "Grange\t90{columns.map(column => "\t{column.says(is_second_line: false)}").join("")}",
    "Armory\t70{columns.map(column => "\t{column.says(is_second_line: true)}").join("")}",
  ].join("\n")
}

// The column that's used if she isn't asked.
fn usual_among(columns: [Drawn]) -> Size? {
  for tier in [status_headings[..2], status_headings[2..3], status_headings[3..]] {
    if columns.find_where(column => tier.has(column.title())) is some(at) { return at }
  }

  none
}

fn passed_over(columns: [Drawn]) -> List<Int> {
  List
    .filled_by(columns.size, at => at)
    .filter(
      at => columns[at].is_plain
        and usual_among(columns) != at
        and not other_subjects.has(columns[at].title())
    )
}

test "a survey is refused just when a plain status would go unread, and a plan never is" (
  drawn: [Drawn; 4],
  count: u8,
) {
  columns = drawn[..count % 5]
  text = survey_with(columns)
  expect read_list(:plan, text, today).rows.size == 2
  if passed_over(columns).is_empty() {
    expect read_list(:survey, text, today).headings[2..]
      == if usual_among(columns) is some(at) { [columns[at].title()] } else { [] }
  } else {
    expect read_list(:survey, text, today) fails Unreadable { .. }
  }
}

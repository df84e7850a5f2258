// Draws surveys whose statuses may be in any column.
import ../rules/rows { Finding }
import ./fixtures { one_of, today }
import ./lines { Unreadable }
import ./paste { read_list }
import ./sheet { status_question }

// The best of these that a survey has is read unasked.
const status_headings: List<Str> = [
  "Status",
  "Status (open/closed/no access)",
  "Plan status",
  "Survey result",
]

const unknown_headings: List<Str> = [
  "Findings", "Outcome", "Open/Closed", "Status code", "Status on arrival", "ShelterStatus", "Pool",
  "Inspector findings", "",
]

const other_subjects: List<Str> = ["Road status", "Kitchen", "Generator condition", "Team name"]

const plain_statuses: List<Str> = [
  "Open", "OPEN", "No access", "Not visited", "Closed", "closed.", "Demolished", "Torn down",
]

const other_cells: List<Str> = ["", "OK", "Open late", "Road closed", "Closed?", "Dunmore", "12"]

type Drawn { heading: u8, cell: u8, is_plain: Bool, is_on_second_line: Bool }

fn Drawn.title(self) -> Text {
  one_of(status_headings + unknown_headings + other_subjects, @heading)
}

fn Drawn.says(self, is_second_line: Bool) -> Text {
  if is_second_line != @is_on_second_line { return "" }
  one_of(if @is_plain { plain_statuses } else { other_cells }, @cell)
}

fn survey_with(columns: [Drawn]) -> Text {
  [
    "Name\tCots{columns.map(column => "\t{column.title()}").join("")}",
    "Grange\t90{columns.map(column => "\t{column.says(is_second_line: false)}").join("")}",
    "Armory\t70{columns.map(column => "\t{column.says(is_second_line: true)}").join("")}",
  ].join("\n")
}

// The column that's used if she isn't asked.
fn usual_among(columns: [Drawn]) -> Size? {
  for tier in [status_headings[..2], status_headings[2..3], status_headings[3..]] {
    if columns.find_where(column => tier.has(column.title())) is some(at) { return at }
  }

  none
}

fn passed_over(columns: [Drawn]) -> List<Int> {
  List
    .filled_by(columns.size, at => at)
    .filter(
      at => columns[at].is_plain
        and usual_among(columns) != at
        and not other_subjects.has(columns[at].title())
    )
}

test "a survey is refused just when a plain status would go unread, and a plan never is" (
  drawn: [Drawn; 4],
  count: u8,
) {
  columns = drawn[..count % 5]
  text = survey_with(columns)
  expect read_list(:plan, text, today).rows.size == 2
  if passed_over(columns).is_empty() {
    expect read_list(:survey, text, today).headings[2..]
      == if usual_among(columns) is some(at) { [columns[at].title()] } else { [] }
  } else {
    expect read_list(:survey, text, today) fails Unreadable { .. }
  }
}

fn findings_of(text: Str, pick: StatusPick? = none) -> List<Finding> {
  read_list(:survey, text, today, picks: Picks { status: pick }).rows.map(row => row.finding)
}

test "each such column is offered with the usual one, and is read as if it alone were Status" (
  columns: [Drawn; 4],
) {
  (text, unread) = (survey_with(columns), passed_over(columns))
  offered = [0, 1, 2, 3].filter(
    at => unread.has(at) or (not unread.is_empty() and usual_among(columns) == at)
  )
  question = status_question(text, Picks {})
  expect question.choices.values().map(at => at - 2) == offered and question.pick is none
  if offered.is_empty() { return }

  for turn, answer in question.answers() {
    // The other cells stay, since any of them may say that nobody went.
    headings = [0, 1, 2, 3].map(at => if offered.get(turn) == at { "Status" } else { "Road" })
    plain = ["Name\tCots\t{headings.join("\t")}"] + text.lines()[1..].map(line => "{line}")
    expect findings_of(text, pick: answer) == findings_of(plain.join("\n"))
  }
}

test "a cell beyond the last heading is asked about too" {
  text = "Name\tCots\nGrange\t90\tClosed"
  expect status_question(text, Picks {}).choices.keys() == ["Column 3"]
  expect findings_of(text, pick: :column("Column 3")) == [:closed]
}

test "nothing is asked about a column that's read, or about headings that come again" {
  text = each(
    "Name,Cots,Notes\nGrange,,Closed",
    "Name,Cots,Visited\nGrange,90,Not visited",
    "Name,Cots,Sold\nGrange,90,No\nName,Cots,Sold\nArmory,70,No",
  )
  expect status_question(text, Picks {}).choices.is_empty()
}

test "a second sheet has to have the picked column in the same place" {
  first = "Name,Cots,Outcome,Pool\nGrange,90,Closed,Open\n"
  expect findings_of(
    "{first}Name,Cots,Outcome,Pool\nArmory,70,Open,Closed",
    pick: :column("Outcome"),
  ) == [:closed, :counted(70)]
  expect findings_of(
    "{first}Name,Cots,Pool,Outcome\nArmory,70,Closed,Open",
    pick: :column("Outcome"),
  ) fails Unreadable {
    why: "Line 3 has headings for other columns. Give the whole list the same ones.",
  }
}

test "a column about the visit still rules out a closure, once another has the status" {
  text = "Name,Cots,{each("Visit status", "Visit result")},Outcome\nGrange,90,Cancelled,Closed\nArmory,70,Done,Closed"
  expect findings_of(text, pick: :column("Outcome")) == [:unvisited, :closed]
}

test "a pick lasts as long as its heading, and none as long as the choices that she turned down" {
  (pick, rest, lasts): (StatusPick, Str, Bool) = each(
    (:column("Outcome"), "Pool,Outcome\nGrange,90,Open,Flooded", true),
    (:column("Outcome"), "Outcome\nGrange,90,Flooded", true),
    (:column("Outcome"), "Status\nGrange,90,Closed", false),
    (:no_column(["Pool", "Status"]), "Status,Town,Pool\nGrange,90,Open,Ayr,", true),
    (:no_column(["Pool"]), "Status\nGrange,90,Closed", false),
    (:no_column(["Pool"]), "Pool,Status\nGrange,90,Open,Closed", false),
    (:no_column(["Pool"]), "Pool,Outcome\nGrange,90,Open,Closed", false),
  )
  expect status_question("Name,Cots,{rest}", Picks { status: pick }).pick
    == if lasts { pick } else { none }
}

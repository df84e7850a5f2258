// Words and numbers that several parts of the page write in the same way.
import ./rules/rows { Row }
import ./rules/sites { Entry, Role, Step }

pub fn signed(number: Int) -> Text {
  sign = if number < 0 { "−" } else if number > 0 { "+" } else { "" }
  "{sign}{number.abs().with_commas()}"
}

pub fn count_of(count: Int, noun: Str) -> Text {
  "{count.with_commas()} {noun}{if count == 1 { "" } else { "s" }}"
}

pub fn finding_text(row: Row) -> Text {
  match row.finding {
    :promised(places) | :counted(places) => places.with_commas()
    :closed => "Closed"
    :unvisited => "Not visited"
  }
}

pub fn details_text(row: Row) -> Text {
  address = if row.address.is_empty() { "No address" } else { row.address }
  if row.note.is_empty() { address } else { "{address} · “{row.note}”" }
}

pub fn survey_said(row: Row) -> Text {
  "The survey had it as {finding_text(row.without_record()).lower_ascii()}."
}

// Returns none if the row has no record.
pub fn record_text(row: Row) -> Text? {
  record = try row.record
  visit = [record.day.map(day => "{day}") else "", record.who].filter(it => not it.is_empty())
  when_and_who = if visit.is_empty() { "" } else { " ({visit.join(", ")})" }
  "Planner’s record: {finding_text(row)}{when_and_who}. {survey_said(row)}"
}

pub fn role_text(row: Row, role: Role) -> Text {
  match role {
    :counts => "Counts"
    :repeat => if row.is_plan() { "Double count" } else { "Surveyed twice" }
    :unseen => "Not visited"
  }
}

// A row on one line, with its mark if it has one.
pub fn entry_text(entry: Entry) -> Text {
  text = "{entry.row.id} {entry.row.title()}: {finding_text(entry.row)}"
  if entry.role == :counts {
    text
  } else {
    "{text} ({role_text(entry.row, entry.role).lower_ascii()})"
  }
}

// A site goes by the name in its first row that counts. The plan's rows come first.
pub fn site_name(entries: [Entry]) -> Text {
  name_in(entries, :counts) else name_in(entries, :unseen) else "Unnamed site"
}

// When a school has closed and nobody saw its annex, each step has to name its own building.
pub fn name_in_step(entries: [Entry], step: Step) -> Text {
  unseen = entries.filter(entry => entry.role == :unseen)
  has_other_doubts = entries.any(entry => entry.role == :counts and entry.row.finding == :unvisited)
  if step != :unconfirmed or unseen.is_empty() or has_other_doubts { return site_name(entries) }
  unseen.map(entry => entry.row.title()).join(" with ")
}

fn name_in(entries: [Entry], role: Role) -> Text? {
  entries[try entries.find_where(entry => entry.role == role)].row.name
}

expect [signed(-1200), signed(0), signed(5)] == ["−1,200", "0", "+5"]
expect [count_of(1, "row"), count_of(1200, "place")] == ["1 row", "1,200 places"]

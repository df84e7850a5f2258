// One row of the county's plan or of the site survey.
import json { Json }

// No building shelters a million people, so a larger number is a slip or a phone number.
pub type Places = Int where 0 <= it <= 1_000_000

// What a row says about its building. Only the plan makes promises, and the rest are the survey's.
pub type Finding = promised(Places) | counted(Places) | closed | unvisited
pub Finding is Json

// The id names the list and the line that the row was pasted on, as in "P12" or "S7".
pub data Row {
  key id: Text,
  name: Text,
  room: Text = "",
  address: Text = "",
  note: Text = "",
  finding: Finding,
}

pub Row is Json

pub spec fn have_distinct_ids(rows: [Row]) -> Bool { rows.all_distinct(row => row.id) }

pub fn by_id(rows: [Row]) -> Map<Text, Row> { Map.of(rows, row => (row.id, row)) }

pub fn Row.is_plan(self) -> Bool { @finding is :promised(_) }

pub fn Row.was_visited(self) -> Bool { @finding is :counted(_) | :closed }

pub fn Row.promised(self) -> Places {
  if @finding is :promised(places) { places } else { 0 }
}

pub fn Row.counted(self) -> Places {
  if @finding is :counted(places) { places } else { 0 }
}

pub fn Row.title(self) -> Text {
  if @room.is_empty() { @name } else { "{@name}, {@room}" }
}

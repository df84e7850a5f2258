// One row of the county's plan or of the site survey.
import json { Json }
import time { Date }

// No building shelters a million people, so a larger number is a slip or a phone number.
pub type Places = Int where 0 <= it <= 1_000_000

// What a row says about its building. Only the plan makes promises, and the rest are the survey's.
pub type Finding = promised(Places) | counted(Places) | closed | unvisited
pub Finding is Json

// Marks a row's finding as the planner's own, and keeps the one that was read from its line.
pub data Record { day: Date? = none, who: Text = "", survey_said: Finding }
pub Record is Json

// What a line with no name is listed under, unless it's a room of the building above it.
pub const unnamed_site = "Unnamed site"

// Its id comes from `row_id`.
pub data Row {
  key id: Text,
  name: Text,
  room: Text = "",
  address: Text = "",
  note: Text = "",
  finding: Finding,
  record: Record? = none,
} where is_sound(record, finding)

// Only a survey row has a record, and a recorded number or closure says who went and when.
fn is_sound(record: Record?, finding: Finding) -> Bool {
  made = record else return true
  finding is not :promised(_)
    and made.survey_said is not :promised(_)
    and (finding == :unvisited or (made.day is not none and not made.who.is_blank()))
}

pub Row is Json

// What a survey's line says. It can have several cells about the visit, and several notes. Those
// leave out blanks and are sorted, so that it's no change to move a column or add an empty one.
pub data Cells {
  name: Text,
  room: Text,
  address: Text,
  places: Text,
  status: Text,
  visits: List<Text>,
  notes: List<Text>,
}

pub spec fn have_distinct_ids(rows: [Row]) -> Bool { rows.all_distinct(row => row.id) }

pub fn by_id(rows: [Row]) -> Map<Text, Row> {
  claim every id, row in result { row.id == id and rows.has(row) }
  claim every row in rows { result.has(row.id) }

  Map.of(rows, row => (row.id, row))
}

pub fn Row.is_plan(self) -> Bool { @finding is :promised(_) }

pub fn Row.was_visited(self) -> Bool { @finding is :counted(_) | :closed }

pub fn Row.promised(self) -> Places {
  if @finding is :promised(places) { places } else { 0 }
}

pub fn Row.counted(self) -> Places {
  if @finding is :counted(places) { places } else { 0 }
}

// The row as it was read from its line.
pub fn Row.without_record(self) -> Row {
  claim result.record is none
  claim result.finding == if @record is some(record) { record.survey_said } else { @finding }

  Row { ..self, finding: @record?.survey_said else @finding, record: none }
}

// This reading of a line, under any record that an earlier reading of it has.
pub fn Row.with_record_of(self, earlier: Row) -> Row {
  claim result.without_record() == @without_record()
  claim if earlier.record is some(record) and not @is_plan() {
    result.finding == earlier.finding
      and result.record == Record { ..record, survey_said: @without_record().finding }
  } else {
    result == self
  }

  record = earlier.record else return self
  if @is_plan() { return self }
  Row {
    ..self,
    finding: earlier.finding,
    record: Record { ..record, survey_said: @without_record().finding },
  }
}

pub fn Row.title(self) -> Text {
  if @room.is_empty() { @name } else { "{@name}, {@room}" }
}

// Short ways to write rows in the tests.
import ./rows { Finding, Places, Row }

pub fn plan_row(line: Int, places: Places) -> Row {
  Row { id: "P{line}", name: "Building {line}", finding: :promised(places) }
}

pub fn survey_row(line: Int, finding: Finding) -> Row {
  Row { id: "S{line}", name: "Room {line}", finding }
}

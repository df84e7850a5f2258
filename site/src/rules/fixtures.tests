// Short ways to write rows and matches in the tests.
import ./ledger { Ledger, Match }
import ./rows { Finding, Places, Row }

pub fn plan_row(line: Int, places: Places) -> Row {
  Row { id: "P{line}", name: "Building {line}", finding: :promised(places) }
}

pub fn survey_row(line: Int, finding: Finding) -> Row {
  Row { id: "S{line}", name: "Room {line}", finding }
}

pub fn tie(counting: [Str], repeats: [Str] = []) -> Match {
  var chosen = Match()
  for id in counting { chosen[id] = :counts }
  for id in repeats { chosen[id] = :repeat }
  chosen
}

// The plan promises 1,000 places, and the survey's rows add up to 690.
pub fn small_county() -> Ledger {
  Ledger([
    plan_row(1, 500),
    plan_row(2, 300),
    plan_row(3, 200),
    survey_row(1, :counted(320)),
    survey_row(2, :counted(330)),
    survey_row(3, :closed),
    survey_row(4, :counted(40)),
  ])
}

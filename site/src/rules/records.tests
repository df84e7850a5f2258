import ../reading/fixtures as reading_fixtures { today }
import ./fixtures { small_county, survey_row, tie }

const yesterday = Date { year: 2027, month: 1, day: 7 }
const tomorrow = Date { year: 2027, month: 1, day: 9 }

fn by_team_b(finding: Finding) -> Report { Report { finding, day: yesterday, who: "Team B" } }

test "a record can be replaced, and removed to get the survey's reading back" {
  var ledger = small_county()
  _ = ledger.decide(tie(["P3", "S3"]))
  before = copy ledger
  for places in [120, 350] {
    set_record(edit ledger, ledger.rows()[5], by_team_b(:counted(places)), today)
    expect (ledger.surveyed(), surveyed_without_records(ledger)) == (690 + places, 690)
    expect ledger.entries[5].row.record?.survey_said == :closed and ledger.entries[5].site == 1
  }

  set_record(edit ledger, ledger.rows()[5], none, today)
  expect ledger == before
}

test "a room that's surveyed twice adds nothing, with its record or without" {
  var ledger = small_county()
  _ = ledger.decide(tie(["P1", "S1"], repeats: ["S2"]))
  set_record(edit ledger, ledger.rows()[4], by_team_b(:counted(999)), today)
  expect (ledger.surveyed(), surveyed_without_records(ledger)) == (360, 360)
}

test "a number or a closure needs who went, and a day that has come" {
  finding = each(Finding.closed, :counted(0))
  var ledger = small_county()
  row = ledger.rows()[3]
  expect set_record(edit ledger, row, Report { finding, who: "Jo" }, today) fails Objection.no_day
  expect set_record(
    edit ledger,
    row,
    Report { finding, day: tomorrow, who: "Jo" },
    today,
  ) fails Objection.day_to_come
  expect set_record(
    edit ledger,
    row,
    Report { finding, day: today, who: " " },
    today,
  ) fails Objection.nobody
  expect ledger == small_county()
  set_record(edit ledger, row, Report { finding, day: today, who: "Jo" }, today)
  set_record(edit ledger, row, Report { finding: :unvisited }, today)
  expect ledger.rows()[3].finding == :unvisited
}

test "nothing is recorded on a plan row, or on a line that has taken another's id" {
  var ledger = small_county()
  row = each(ledger.rows()[0], Row { ..ledger.rows()[3], name: "Grange" }, survey_row(9, :closed))
  expect set_record(edit ledger, row, by_team_b(:closed), today) fails Objection.row_changed
}

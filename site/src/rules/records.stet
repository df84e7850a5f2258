// The planner's own findings, each of which overrules one line of the survey.
import time { Date }
import ./ledger { Ledger }
import ./rows { Finding, Record, Row }
import ./sites { Entry }

// What she says was found, on which day, and who went.
pub data Report { finding: Finding, day: Date? = none, who: Text = "" }
  where finding is not :promised(_)

pub table Objection | message: Str {
  no_number         | "Give a whole number of places from 0 to 1,000,000."
  no_day            | "Give the day of the visit, since a number or a closure needs one."
  day_to_come       | "The day of the visit can’t be later than today."
  nobody            | "Say who went, since a number or a closure needs a visit."
  row_changed       | "Another tab has changed this row. Cancel, and find it again."
}

fn Report.objection(self, today: Date) -> Objection? {
  if @finding == :unvisited { return none }
  day = @day else return :no_day
  if day > today { return :day_to_come }
  if @who.is_blank() { :nobody } else { none }
}

// Makes or replaces the record on a row, or removes it if there's no report. `seen` is the row as
// she was shown it, since another tab's edit may have given its id to another line.
pub fn set_record(edit ledger: Ledger, seen: Row, report: Report?, today: Date) fails Objection {
  spec is_there = not seen.is_plan()
    and any entry in old ledger.entries { entry.row.without_record() == seen.without_record() }
  claim succeeds
    == (is_there and if report is some(given) { is_vouched_for(given, today) } else { true })
  claim if fails { identical(ledger, old ledger) }

  // It changes only its own row's finding, and never a decision.
  claim ledger.entries.size == old ledger.entries.size
  claim every i, before in old ledger.entries {
    after = ledger.entries[i]
    after.site == before.site
      and after.role == before.role
      and after.row.without_record() == before.row.without_record()
      and (before.row.id == seen.id or after == before)
  }

  claim if succeeds {
    every entry in ledger.entries { entry.row.id != seen.id or bears(entry.row, report) }
  }

  line = seen.without_record()
  if line.is_plan() or not ledger.entries.any(entry => entry.row.without_record() == line) {
    fail Objection.row_changed
  }

  var row = copy line
  if report is some(given) {
    if given.objection(today) is some(objection) { fail objection }
    record = Record { day: given.day, who: given.who, survey_said: line.finding }
    row = Row { ..line, finding: given.finding, record }
  }

  ledger = ledger.with_entries(ledger.entries.map(entry => if entry.row.id == row.id {
    Entry { ..entry, row }
  } else {
    entry
  }))
}

// A number or a closure needs who went, and a day that has come.
spec fn is_vouched_for(report: Report, today: Date) -> Bool {
  report.finding == :unvisited
    or (not report.who.is_blank()
      and report.day is some(day)
      and (day.year, day.month, day.day) <= (today.year, today.month, today.day))
}

spec fn bears(row: Row, report: Report?) -> Bool {
  given = report else return row.record is none
  row.finding == given.finding
    and row.record is some(record)
    and record.day == given.day
    and record.who == given.who
}

pub fn surveyed_without_records(ledger: Ledger) -> Int {
  claim result
    == ledger.entries.sum(
      entry => if entry.role != :repeat
          and (entry.row.record?.survey_said else entry.row.finding) is :counted(places) {
        places
      } else {
        0
      }
    )

  ledger.entries.sum(entry => Entry { ..entry, row: entry.row.without_record() }.surveyed())
}

import ./fixtures { plan_row, survey_row }
import ./rows { Finding, Places }

fn plan(places: Places, role: Role = :counts) -> Entry { Entry { row: plan_row(1, places), role } }

fn survey(finding: Finding, role: Role = :counts) -> Entry {
  Entry { row: survey_row(1, finding), role }
}

fn steps(entries: [Entry]) -> Text {
  Site { id: 1, entries }.shares().map(share => "{share.step.name} {share.places}").join(", ")
}

test "one building goes to the step that its survey row calls for" {
  expect steps([plan(300), survey(:counted(300))]) == ""
  expect steps([plan(300), survey(:counted(220))]) == "smaller_rooms -80"
  expect steps([plan(300), survey(:counted(0))]) == "smaller_rooms -300"
  expect steps([plan(300), survey(:counted(340))]) == "larger_rooms 40"
  expect steps([plan(300), survey(:closed)]) == "closures -300"
  expect steps([survey(:counted(90))]) == "new_sites 90"
  expect steps([survey(:closed)]) == "closures 0"
}

test "a building that nobody visited is unconfirmed" {
  expect steps([plan(300)]) == "unconfirmed -300"
  expect steps([plan(300), survey(:unvisited)]) == "unconfirmed -300"
  expect steps([survey(:unvisited)]) == "unconfirmed 0"
}

test "a campus with a room that nobody saw is neither closed nor smaller" {
  expect steps([plan(600), survey(:closed), survey(:unvisited)]) == "unconfirmed -600"
  expect steps([plan(600), survey(:counted(250)), survey(:unvisited)]) == "unconfirmed -350"
  expect steps([plan(200), survey(:counted(250)), survey(:unvisited)])
    == "larger_rooms 50, unconfirmed 0"
}

test "an annex that nobody saw doesn't close with the school" {
  expect steps([plan(300), plan(120, role: :unseen), survey(:closed)])
    == "closures -300, unconfirmed -120"
}

test "a marked plan row is in its step even if it promises nothing" {
  expect steps([plan(300), plan(0, role: :unseen), survey(:closed)])
    == "closures -300, unconfirmed 0"
  expect steps([plan(300), plan(0, role: :repeat), survey(:counted(300))]) == "double_counts 0"
}

test "a campus that has lost one room is still open" {
  expect steps([plan(600), survey(:closed), survey(:counted(150))]) == "smaller_rooms -450"
}

test "an old name is a double count, and the rooms are compared with the other row" {
  campus = [plan(900), plan(750, role: :repeat), survey(:counted(410)), survey(:counted(230))]
  expect steps(campus) == "double_counts -750, smaller_rooms -260"
}

test "a room that was surveyed twice counts once" {
  expect steps([plan(300), survey(:counted(200)), survey(:counted(210), role: :repeat)])
    == "smaller_rooms -100"
  expect steps([plan(300), survey(:unvisited, role: :repeat), survey(:counted(200))])
    == "smaller_rooms -100"
}

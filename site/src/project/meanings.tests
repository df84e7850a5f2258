// What a change of meanings keeps, alone or with an edit of the survey.
import time { Date }
import ../reading/fixtures as reading_fixtures { today }
import ../reading/status_column { Picks }
import ./fixtures { decided, decisions, findings_and_sites, record, survey_of, with_meaning }
import ./two_lists { Lists }

test "a meaning lasts through edits until no line has its status" {
  var project = decided(survey_of(["Oak,,,40,Approved,Yes"]))
  project.use_lists(with_meaning(project.lists, "Approved", :open), today)
  project.use_lists(Lists { ..project.lists, survey: survey_of(["Ash,,,5,APPROVED,Yes"]) }, today)
  expect findings_and_sites(project) == [(:counted(5), none)]
  project.use_lists(Lists { ..project.lists, survey: survey_of(["Ash,,,5,OK,Yes"]) }, today)
  expect project.lists.meanings.is_empty()
}

test "a meaning lasts when its only line is a total that it leaves out" {
  var project = decided(survey_of(["Elm,Gym,,40,OK,Yes", "Elm,Total,,40,Sum,Yes"]))
  project.use_lists(with_meaning(project.lists, "Sum", :open), today)
  project.use_lists(copy project.lists, today)
  expect findings_and_sites(project) == [(:counted(40), 1)]
}

test "the decision of a total that's left out doesn't pass to a row that reads the same" {
  var project = decided(survey_of([
    "Elm,Total,,0,Approved,No", "Elm,Gym,,1,Approved,Yes", "Elm,Total,,1,Approved,Yes",
  ]))
  project.ledger.undo(1)
  project.use_lists(with_meaning(project.lists, "Approved", :open), today)
  expect findings_and_sites(project) == [(:unvisited, none), (:counted(1), 2)]
}

test "a total that goes and comes back takes no decision from a row that reads the same" {
  var project = decided(survey_of([
    "Elm,Gym,,1,Approved,Yes", "Elm,Total,,1,Approved,Yes", "Elm,Total,,0,Approved,No",
    "Elm,Total,,0,OK,No",
  ]))
  for site in [2, 4] { project.ledger.undo(site) }
  lists = copy project.lists
  project.use_lists(with_meaning(lists, "Approved", :open), today)
  expect decisions(project).map(site => site[0].0) == ["S4", "S2"]
  project.use_lists(lists, today)
  expect decisions(project).map(site => site[0].0) == ["S4", "S2"]
}

test "a meaning and an edit made together cost only the edited row's decision" {
  var project = decided(survey_of(["Oak,,,40,Approved,Yes", "Ash,,,5,Approved,Yes"]))
  survey = survey_of(["Fir,,,7,OK,Yes", "Oak,,,40,APPROVED,Y", "Ash,,,6,Approved,Yes"])
  project.use_lists(Lists { ..with_meaning(project.lists, "Approved", :open), survey }, today)
  expect findings_and_sites(project)
    == [(:counted(7), none), (:counted(40), 1), (:counted(6), none)]
}

test "a booking that has come is still read as a visit, and costs its decision, when a meaning is saved" {
  var project = decided(survey_of(["Oak,,,40,Approved,Yes", "Ash,,,,Closed,2027-01-09"]))
  project.use_lists(with_meaning(project.lists, "Approved", :open), Date {
    year: 2027,
    month: 1,
    day: 9,
  })

  expect findings_and_sites(project) == [(:counted(40), 1), (:closed, none)]
}

test "a meaning keeps the decisions of earlier work that lacks its pick, and would be refused" {
  var project = decided("Name,Cots,Status\nOak,40,Approved")
  project.lists.survey = "Name,Cots,Status,Beds\nOak,40,Approved,9\nAsh,1,200,OK,9"
  survey = project.lists.survey.replace("1,200", "1200")
  project.use_lists(
    Lists {
      ..with_meaning(project.lists, "Approved", :open),
      survey,
      survey_picks: Picks { places: "Cots" },
    },
    today,
  )
  expect findings_and_sites(project) == [(:counted(40), 1), (:counted(1200), none)]
}

test "a row that a meaning and an edit leave as it was keeps its decision" {
  var project = decided(survey_of(["Oak,,,40,Closed,Yes", "Ash,,,5,Closed,Yes"]))
  project.use_lists(with_meaning(project.lists, "Closed", :open), today)
  survey = survey_of(["Oak,,,40,Open,Yes", "Ash,,,5,Closed,Yes"])
  project.use_lists(Lists { ..project.lists, survey, meanings: Map() }, today)
  expect findings_and_sites(project) == [(:counted(40), 1), (:closed, 2)]
}

test "a total that a meaning would leave out keeps its decision and record if the edit saves it" {
  has_record = each(false, true)
  var project = decided(survey_of(["Elm,Gym,,40,Approved,Yes", "Elm,Total,,40,OK,Yes"]))
  if has_record { record(edit project, "S3", 30) }
  survey = survey_of(["Elm,Gym,,25,Approved,Yes", "Elm,Total,,40,OK,Yes"])
  expect project.use_lists(
    Lists { ..with_meaning(project.lists, "Approved", :open), survey },
    today,
  ) == []
  expect findings_and_sites(project)
    == [(:counted(25), none), (:counted(if has_record { 30 } else { 40 }), 2)]
}

test "a decision follows its line's meaning, though a new line reads as that one did" {
  var project = decided(survey_of(["Oak,,,40,Approved,Yes"]))
  survey = survey_of(["Oak,,,40,Approved,No", "Oak,,,40,Approved,Yes"])
  project.use_lists(Lists { ..with_meaning(project.lists, "Approved", :open), survey }, today)
  expect findings_and_sites(project) == [(:unvisited, none), (:counted(40), 1)]
}

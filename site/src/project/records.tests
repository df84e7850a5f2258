// Which records an edit of the lists keeps, and which decisions with them.
import ../reading/fixtures as reading_fixtures { today }
import ../reading/status_column { Picks }
import ./fixtures {
  decided, findings_and_sites, record, records_in, retype, survey_of, with_meaning,
}
import ./two_lists { Lists }

const wide = "Name,Room,Address,Cots,Status,Visited,Not visited,Notes,Comments,Team\nElm,Gym,1 Elm St,5,OK,No,X,Wet,Dark,A"

test "a record is dropped when one of its line's cells changes, and only then" {
  at = each(0..10)
  var project = decided(wide), cells = wide.lines()[1].split(',').list().map(cell => "{cell}")
  record(edit project, "S2", 120)
  cells[at] += "0"
  dropped = retype(edit project, "{wide.lines()[0]}\n{cells.join(",")}")
  expect dropped == if at == 9 { [] } else { ["S2"] }

  // A row shows only its name, room, address and first note, and it's still read as not visited.
  expect findings_and_sites(project)
    == [(if at == 9 { :counted(120) } else { :unvisited }, if at is 0..=2 | 7 { none } else { 1 })]
}

test "a record outlasts a sign-off, moved columns and an empty one, and knows the new reading" {
  var project = decided("Name,Cots,Status,Verified,Notes\nElm,,Closed,No,Wet")
  record(edit project, "S2", 120)
  expect retype(edit project, "Comments,Notes,Verified,Status,Name,Cots\n,Wet,Yes,Closed,Elm,")
    == []
  expect findings_and_sites(project) == [(:counted(120), 1)]
  expect project.ledger.entries[1].row.record?.survey_said == :closed
}

test "a record outlasts the pick that earlier work lacks" {
  var project = decided("Name,Cots,Status\nOak,40,Approved")
  project.lists.survey = "Name,Cots,Status,Beds\nOak,40,Approved,9"
  record(edit project, "S2", 120)
  project.use_lists(Lists { ..project.lists, survey_picks: Picks { places: "Beds" } }, today)
  expect findings_and_sites(project) == [(:counted(120), 1)]
}

test "lines that are alike pair in order" {
  var project = decided("Name,Cots,Team\nElm,,A\nElm,,B")
  record(edit project, "S3", 120)
  expect retype(edit project, "Name,Cots,Team\nOak,4,A\nElm,,B\nElm,,B\nElm,,A") == []
  expect findings_and_sites(project) == [(:counted(4), none), (:unvisited, 1), (:counted(120), 2)]
  expect retype(edit project, "Name,Cots,Team\nElm,,A") == ["S5"]
}

test "a recorded row keeps its site when a row that's read the same goes" {
  var project = decided("Name,Cots,Status\nElm,,Locked\nElm,,No access")
  record(edit project, "S3", 120)
  expect retype(edit project, "Name,Cots,Status\nElm,,No access") == []
  expect findings_and_sites(project) == [(:counted(120), 2)]
}

test "a room with no name keeps its record under its own campus, until that's renamed" {
  var project = decided("Name,Room,Cots\nElm,Gym,5\n,Hall,")
  record(edit project, "S3", 120)
  survey = "Name,Room,Cots\nOak,Gym,4\n,Hall,\nElm,Gym,5\n,Hall,"
  expect retype(edit project, survey) == []
  expect findings_and_sites(project)[1] == (:unvisited, none)
    and findings_and_sites(project)[3] == (:counted(120), 2)
  expect retype(edit project, survey.replace("Elm", "Elm High")) == ["S5"]
  expect records_in(project) == []
}

test "a record neither makes a line a total nor saves it from being one" {
  var project = decided(survey_of(["Elm,Gym,,40,Approved,Yes", "Elm,Total,,40,OK,Yes"]))
  record(edit project, "S2", 120)
  record(edit project, "S3", 30)
  project.use_lists(copy project.lists, today)
  expect findings_and_sites(project) == [(:counted(120), 1), (:counted(30), 2)]
  expect project.use_lists(with_meaning(project.lists, "Approved", :open), today).map(row => row.id)
    == ["S3"]
  expect findings_and_sites(project) == [(:counted(120), 1)]
  expect project.ledger.entries[1].row.record?.survey_said == :counted(40)
}

test "the record of a total that's left out doesn't pass to a line with the same cells" {
  var project = decided(
    "Name,Room,Cots,Status,Zone\nElm,Gym,40,Approved,\nElm,Total,40,OK,\nElm,Total,40,OK,Not visited - road out"
  )
  record(edit project, "S3", 30)
  expect project.use_lists(with_meaning(project.lists, "Approved", :open), today).map(row => row.id)
    == ["S3"]
  expect findings_and_sites(project) == [(:counted(40), 1), (:unvisited, 3)]
}

import ./reading/fixtures { today }
import ./reading/meanings { Meaning, status_key }
import ./rules/fixtures as rule_fixtures { tie }
import ./rules/records { Report, set_record }
import ./rules/rows { Finding }
import ./rules/sites { Role }

const plan = "Name,Capacity\nElm High,600"
const headings = "Name,Room,Address,Capacity,Status,Visited"

fn survey_of(lines: [Text]) -> Text { "{headings}\n{lines.join("\n")}" }

// Each of the survey's rows is a site of its own, so that it's plain which decisions last.
fn decided(survey: Str) -> Project {
  lists = Lists { county: "", plan, survey }
  var ledger = Ledger(lists.rows(today))
  for row in ledger.rows()[1..] { _ = ledger.decide(tie([row.id])) }
  Project { lists, ledger }
}

fn Lists.meaning(self, status: Str, meaning: Meaning) -> Lists {
  var lists = self
  lists.meanings[status_key(status)] = meaning
  lists
}

fn Project.survey(self) -> List<(Finding, Int?)> {
  @ledger.entries[1..].map(entry => (entry.row.finding, entry.site))
}

test "a meaning lasts through edits until no line has its status" {
  var project = decided(survey_of(["Oak,,,40,Approved,Yes"]))
  project.use_lists(project.lists.meaning("Approved", :open), today)
  project.use_lists(Lists { ..project.lists, survey: survey_of(["Ash,,,5,APPROVED,Yes"]) }, today)
  expect project.survey() == [(:counted(5), none)]
  project.use_lists(Lists { ..project.lists, survey: survey_of(["Ash,,,5,OK,Yes"]) }, today)
  expect project.lists.meanings.is_empty()
}

test "a meaning lasts when its only line is a total that it leaves out" {
  var project = decided(survey_of(["Elm,Gym,,40,OK,Yes", "Elm,Total,,40,Sum,Yes"]))
  project.use_lists(project.lists.meaning("Sum", :open), today)
  project.use_lists(copy project.lists, today)
  expect project.survey() == [(:counted(40), 1)]
}

test "the decision of a total that's left out doesn't pass to a row that reads the same" {
  var project = decided(survey_of([
    "Elm,Total,,0,Approved,No", "Elm,Gym,,1,Approved,Yes", "Elm,Total,,1,Approved,Yes",
  ]))
  project.ledger.undo(1)
  project.use_lists(project.lists.meaning("Approved", :open), today)
  expect project.survey() == [(:unvisited, none), (:counted(1), 2)]
}

test "a total that goes and comes back takes no decision from a row that reads the same" {
  var project = decided(survey_of([
    "Elm,Gym,,1,Approved,Yes", "Elm,Total,,1,Approved,Yes", "Elm,Total,,0,Approved,No",
    "Elm,Total,,0,OK,No",
  ]))
  for site in [2, 4] { project.ledger.undo(site) }
  lists = copy project.lists
  project.use_lists(lists.meaning("Approved", :open), today)
  expect project.decisions().map(site => site[0].0) == ["S4", "S2"]
  project.use_lists(lists, today)
  expect project.decisions().map(site => site[0].0) == ["S4", "S2"]
}

test "a meaning and an edit made together cost only the edited row's decision" {
  var project = decided(survey_of(["Oak,,,40,Approved,Yes", "Ash,,,5,Approved,Yes"]))
  survey = survey_of(["Fir,,,7,OK,Yes", "Oak,,,40,APPROVED,Y", "Ash,,,6,Approved,Yes"])
  project.use_lists(Lists { ..project.lists.meaning("Approved", :open), survey }, today)
  expect project.survey() == [(:counted(7), none), (:counted(40), 1), (:counted(6), none)]
}

test "a booking that has come is still read as a visit, and costs its decision, when a meaning is saved" {
  var project = decided(survey_of(["Oak,,,40,Approved,Yes", "Ash,,,,Closed,2027-01-09"]))
  project.use_lists(project.lists.meaning("Approved", :open), Date { year: 2027, month: 1, day: 9 })
  expect project.survey() == [(:counted(40), 1), (:closed, none)]
}

test "a meaning keeps the decisions of earlier work that lacks its pick, and would be refused" {
  var project = decided("Name,Cots,Status\nOak,40,Approved")
  project.lists.survey = "Name,Cots,Status,Beds\nOak,40,Approved,9\nAsh,1,200,OK,9"
  survey = project.lists.survey.replace("1,200", "1200")
  project.use_lists(
    Lists { ..project.lists.meaning("Approved", :open), survey, survey_pick: "Cots" },
    today,
  )
  expect project.survey() == [(:counted(40), 1), (:counted(1200), none)]
}

test "two tabs' meanings are merged status by status" {
  base = decided(survey_of(["Oak,,,40,OK,Yes"])).lists.meaning("a", :open).meaning("b", :open)
  var mine = base.meaning("c", :closed)
  mine.meanings.swap_remove("a")
  merged = mine.applied_to(base.meaning("b", :closed).meaning("d", :open), base)
  expect merged.meanings.map((status, meaning) => "{status} {meaning.word}").sorted()
    == ["b Closed", "c Closed", "d Open"]
}

fn Project.record(edit self, id: Str, places: Int) {
  row = @ledger.rows().first_where(it => it.id == id) else panic("it's a row")
  set_record(edit @ledger, row, Report { finding: :counted(places), day: today, who: "Jo" }, today)
}

// Returns the old ids of the rows whose records are dropped.
fn Project.retype(edit self, survey: Str) -> List<Text> {
  @use_lists(Lists { ..@lists, survey }, today).map(row => row.id)
}

const wide = "Name,Room,Address,Cots,Status,Visited,Not visited,Notes,Comments,Team\nElm,Gym,1 Elm St,5,OK,No,X,Wet,Dark,A"

test "a record is dropped when one of its line's cells changes, and only then" {
  at = each(0..10)
  var project = decided(wide), cells = wide.lines()[1].split(',').list().map(cell => "{cell}")
  project.record("S2", 120)
  cells[at] += "0"
  dropped = project.retype("{wide.lines()[0]}\n{cells.join(",")}")
  expect dropped == if at == 9 { [] } else { ["S2"] }

  // A row shows only its name, room, address and first note, and it's still read as not visited.
  expect project.survey()
    == [(if at == 9 { :counted(120) } else { :unvisited }, if at is 0..=2 | 7 { none } else { 1 })]
}

test "a record outlasts a sign-off, moved columns and an empty one, and knows the new reading" {
  var project = decided("Name,Cots,Status,Verified,Notes\nElm,,Closed,No,Wet")
  project.record("S2", 120)
  expect project.retype("Comments,Notes,Verified,Status,Name,Cots\n,Wet,Yes,Closed,Elm,") == []
  expect project.survey() == [(:counted(120), 1)]
  expect project.ledger.entries[1].row.record?.survey_said == :closed
}

test "a record outlasts the pick that earlier work lacks" {
  var project = decided("Name,Cots,Status\nOak,40,Approved")
  project.lists.survey = "Name,Cots,Status,Beds\nOak,40,Approved,9"
  project.record("S2", 120)
  project.use_lists(Lists { ..project.lists, survey_pick: "Beds" }, today)
  expect project.survey() == [(:counted(120), 1)]
}

test "lines that are alike pair in order" {
  var project = decided("Name,Cots,Team\nElm,,A\nElm,,B")
  project.record("S3", 120)
  expect project.retype("Name,Cots,Team\nOak,4,A\nElm,,B\nElm,,B\nElm,,A") == []
  expect project.survey() == [(:counted(4), none), (:unvisited, 1), (:counted(120), 2)]
  expect project.retype("Name,Cots,Team\nElm,,A") == ["S5"]
}

test "a recorded row keeps its site when a row that's read the same goes" {
  var project = decided("Name,Cots,Status\nElm,,Locked\nElm,,No access")
  project.record("S3", 120)
  expect project.retype("Name,Cots,Status\nElm,,No access") == []
  expect project.survey() == [(:counted(120), 2)]
}

test "a room with no name keeps its record under its own campus, until that's renamed" {
  var project = decided("Name,Room,Cots\nElm,Gym,5\n,Hall,")
  project.record("S3", 120)
  survey = "Name,Room,Cots\nOak,Gym,4\n,Hall,\nElm,Gym,5\n,Hall,"
  expect project.retype(survey) == []
  expect project.survey()[1] == (:unvisited, none) and project.survey()[3] == (:counted(120), 2)
  expect project.retype(survey.replace("Elm", "Elm High")) == ["S5"]
  expect project.records() == []
}

test "a record neither makes a line a total nor saves it from being one" {
  var project = decided(survey_of(["Elm,Gym,,40,Approved,Yes", "Elm,Total,,40,OK,Yes"]))
  project.record("S2", 120)
  project.record("S3", 30)
  project.use_lists(copy project.lists, today)
  expect project.survey() == [(:counted(120), 1), (:counted(30), 2)]
  expect project.use_lists(project.lists.meaning("Approved", :open), today).map(row => row.id)
    == ["S3"]
  expect project.survey() == [(:counted(120), 1)]
  expect project.ledger.entries[1].row.record?.survey_said == :counted(40)
}

test "a row that a meaning and an edit leave as it was keeps its decision" {
  var project = decided(survey_of(["Oak,,,40,Closed,Yes", "Ash,,,5,Closed,Yes"]))
  project.use_lists(project.lists.meaning("Closed", :open), today)
  survey = survey_of(["Oak,,,40,Open,Yes", "Ash,,,5,Closed,Yes"])
  project.use_lists(Lists { ..project.lists, survey, meanings: Map() }, today)
  expect project.survey() == [(:counted(40), 1), (:closed, 2)]
}

test "a total that a meaning would leave out keeps its decision and record if the edit saves it" {
  has_record = each(false, true)
  var project = decided(survey_of(["Elm,Gym,,40,Approved,Yes", "Elm,Total,,40,OK,Yes"]))
  if has_record { project.record("S3", 30) }
  survey = survey_of(["Elm,Gym,,25,Approved,Yes", "Elm,Total,,40,OK,Yes"])
  expect project.use_lists(Lists { ..project.lists.meaning("Approved", :open), survey }, today)
    == []
  expect project.survey() == [(:counted(25), none), (:counted(if has_record { 30 } else { 40 }), 2)]
}

test "a decision follows its line's meaning, though a new line reads as that one did" {
  var project = decided(survey_of(["Oak,,,40,Approved,Yes"]))
  survey = survey_of(["Oak,,,40,Approved,No", "Oak,,,40,Approved,Yes"])
  project.use_lists(Lists { ..project.lists.meaning("Approved", :open), survey }, today)
  expect project.survey() == [(:unvisited, none), (:counted(40), 1)]
}

test "the record of a total that's left out doesn't pass to a line with the same cells" {
  var project = decided(
    "Name,Room,Cots,Status,Zone\nElm,Gym,40,Approved,\nElm,Total,40,OK,\nElm,Total,40,OK,Not visited - road out"
  )
  project.record("S3", 30)
  expect project.use_lists(project.lists.meaning("Approved", :open), today).map(row => row.id)
    == ["S3"]
  expect project.survey() == [(:counted(40), 1), (:unvisited, 3)]
}

type Few = Int where 0 <= it < 4
type Drawn { place: Few, places: Few, status: Few, is_visited: Bool, site: Few, is_repeat: Bool }

const rooms: List<Str> = ["Elm,Gym,1 Elm St", "Elm,Hall,1 Elm St", "Elm,Total,", ",Annex,"]
const drawn_statuses: List<Str> = ["Approved", "OK", "Closed", "No access"]

fn Drawn.cells(self) -> Text {
  "{rooms[@place]},{@places},{drawn_statuses[@status]},{if @is_visited { "Yes" } else { "No" }}"
}

// The first line is always a row, so that the survey can be read. A team of its own keeps each line
// from being a repeat.
fn drawn_project(lines: [Drawn], has_teams: Bool = false) -> Project {
  var survey = "{headings},Team\nOak,,,40,OK,Yes"
  for at, line in lines {
    survey.add("\n{line.cells()},{if has_teams { "T{at}" } else { "" }}")
  }

  lists = Lists { county: "", plan, survey }
  var ledger = Ledger(lists.rows(today))
  for site in 1..4 {
    var chosen = Map<Text, Role>()
    for at, line in lines {
      if line.site == site {
        chosen["S{at + 3}"] = if line.is_repeat { :repeat } else { :counts }
      }
    }

    _ = ledger.decide(chosen) catch _ { continue }
  }

  Project { lists, ledger }
}

fn Project.decisions(self) -> List<List<(Text, Role)>> {
  @ledger.sites().map(site => site.entries.map(entry => (entry.row.id, entry.role)))
}

test "meanings keep every site, with its rows and marks, unless one of those is left out" (
  lines: List<Drawn>,
  changes: List<(Few, Meaning?)>,
) {
  var project = drawn_project(lines)
  for (status, meaning) in changes {
    before = project.decisions()
    var typed = copy project.lists
    typed.meanings.swap_remove(status_key(drawn_statuses[status]))
    if meaning is some(given) { typed = typed.meaning(drawn_statuses[status], given) }
    project.use_lists(typed, today)
    ids = project.ledger.rows().map(row => row.id)
    expect project.decisions() == before.filter(site => site.all(((id, _)) => ids.has(id)))
  }
}

test "meanings keep each record on its own row, and its site, unless a row is left out" (
  lines: [(Drawn, Bool); 10],
  changes: [(Few, Meaning); 5],
) {
  var project = drawn_project(lines.map(line => line.0), has_teams: true)
  for at, line in lines {
    id = "S{at + 3}"
    if line.1 and project.ledger.rows().any(row => row.id == id) { project.record(id, 100 + at) }
  }

  for (status, meaning) in changes {
    (sites, records) = (project.decisions(), project.records())
    project.use_lists(project.lists.meaning(drawn_statuses[status], meaning), today)
    ids = project.ledger.rows().map(row => row.id)
    expect project.decisions() == sites.filter(site => site.all(((id, _)) => ids.has(id)))
    expect project.records() == records.filter(((id, _)) => ids.has(id))
  }
}

fn Project.records(self) -> List<(Text, Finding)> {
  @ledger.rows().filter(row => row.record is not none).map(row => (row.id, row.finding))
}

// The rule in the ticket's words: the nth row with some cells is still the nth row with those.
test "records follow their lines through any edit" (
  lines: List<(Drawn, Bool)>,
  edited: List<Drawn>,
) {
  (before, after) = (named(lines.map(line => line.0)), named(edited))
  var project = drawn_project(before, has_teams: true)
  var expected = List<Int?>.filled(after.size, none)
  var lost = List<Text>()
  for at, line in before {
    if not lines[at].1 { continue }
    project.record("S{at + 3}", 100 + at)
    turn = before[..at].count(other => other.cells() == line.cells())
    alike = List.filled_by(after.size, i => i).filter(i => after[i].cells() == line.cells())
    if alike.get(turn) is some(i) { expected[i] = 100 + at } else { lost.push("S{at + 3}") }
  }

  expect project.retype(drawn_project(after, has_teams: true).lists.survey) == lost
  expect project.ledger.rows()[2..]
      .map(row => if row.record is none { none } else { some(Int(row.counted())) })
    == expected
}

fn named(lines: [Drawn]) -> List<Drawn> {
  lines.map(line => Drawn { ..line, place: line.place % 2, places: 1 })
}

// Two of the schools share a name. A line with no room either is listed as an unnamed site.
const schools: List<Str> = ["Elm,Gym,1 Elm St", "Elm,Gym,9 Ash St", "Birch,Gym,1 Elm St", "Fir,,"]

// Returns the survey, and the id of each school's line that has no name.
fn schools_with(room: Str, order: [Few], changed: [Bool] = []) -> (Text, Map<Int, Text>) {
  var lines: List<Text> = ["Oak,,,40,OK,Yes,"], ids = Map<Int, Text>()
  for school in order {
    if ids.has(school) { continue }
    places = if changed.get(school) == true { "120" } else { "" }
    lines.extend(["{schools[school]},300,OK,Yes,", ",{room},,{places},,No,T{school}"])
    ids[school] = "S{lines.size + 1}"
  }

  ("{headings},Team\n{lines.join("\n")}", ids)
}

test "a record on a line with no name stays under its own building, or is reported as dropped" (
  before: [Few; 3],
  after: [Few; 3],
  changed: [Bool; 4],
  has_room: Bool,
) {
  room = if has_room { "Cafeteria" } else { "" }
  ((saved, old_ids), (edited, new_ids)) =
    (schools_with(room, before), schools_with(room, after, changed: changed))
  var project = decided(saved), kept = List<(Text, Finding)>(), lost = List<Text>()
  for school, id in old_ids {
    project.record(id, 100 + school)
    if new_ids.get(school) is some(new_id) and not changed[school] {
      kept.push((new_id, :counted(100 + school)))
    } else {
      lost.push(id)
    }
  }

  expect project.retype(edited) == lost
  expect project.records() == kept.sorted_by(record => record.0)
}

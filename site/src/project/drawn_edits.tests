// Draws surveys and edits of them, whose right answer is known from how they were made.
import ../reading/fixtures as reading_fixtures { today }
import ../reading/meanings { Meaning, status_key }
import ../rules/ledger { Ledger }
import ../rules/rows { Finding }
import ../rules/sites { Role }
import ./fixtures { decided, decisions, headings, plan, record, records_in, retype, with_meaning }
import ./project { Project }
import ./two_lists { Lists }

type Few = Int where 0 <= it < 4
type Drawn { place: Few, places: Few, status: Few, is_visited: Bool, site: Few, is_repeat: Bool }

const rooms: List<Str> = ["Elm,Gym,1 Elm St", "Elm,Hall,1 Elm St", "Elm,Total,", ",Annex,"]
const drawn_statuses: List<Str> = ["Approved", "OK", "Closed", "No access"]

fn Drawn.cells(self) -> Text {
  "{rooms[@place]},{@places},{drawn_statuses[@status]},{if @is_visited { "Yes" } else { "No" }}"
}

// The first line is always a row, so that the survey can be read. A team of its own keeps each line
// from being a repeat.
fn drawn_project(lines: [Drawn], has_teams: Bool = false) -> Project {
  var survey = "{headings},Team\nOak,,,40,OK,Yes"
  for at, line in lines {
    survey.add("\n{line.cells()},{if has_teams { "T{at}" } else { "" }}")
  }

  lists = Lists { county: "", plan, survey }
  var ledger = Ledger(lists.rows(today))
  for site in 1..4 {
    var chosen = Map<Text, Role>()
    for at, line in lines {
      if line.site == site {
        chosen["S{at + 3}"] = if line.is_repeat { :repeat } else { :counts }
      }
    }

    _ = ledger.decide(chosen) catch _ { continue }
  }

  Project { lists, ledger }
}

test "meanings keep every site, with its rows and marks, unless one of those is left out" (
  lines: List<Drawn>,
  changes: List<(Few, Meaning?)>,
) {
  var project = drawn_project(lines)
  for (status, meaning) in changes {
    before = decisions(project)
    var typed = copy project.lists
    typed.meanings.swap_remove(status_key(drawn_statuses[status]))
    if meaning is some(given) { typed = with_meaning(typed, drawn_statuses[status], given) }
    project.use_lists(typed, today)
    ids = project.ledger.rows().map(row => row.id)
    expect decisions(project) == before.filter(site => site.all(((id, _)) => ids.has(id)))
  }
}

test "meanings keep each record on its own row, and its site, unless a row is left out" (
  lines: [(Drawn, Bool); 10],
  changes: [(Few, Meaning); 5],
) {
  var project = drawn_project(lines.map(line => line.0), has_teams: true)
  for at, line in lines {
    id = "S{at + 3}"
    if line.1 and project.ledger.rows().any(row => row.id == id) {
      record(edit project, id, 100 + at)
    }
  }

  for (status, meaning) in changes {
    (sites, records) = (decisions(project), records_in(project))
    project.use_lists(with_meaning(project.lists, drawn_statuses[status], meaning), today)
    ids = project.ledger.rows().map(row => row.id)
    expect decisions(project) == sites.filter(site => site.all(((id, _)) => ids.has(id)))
    expect records_in(project) == records.filter(((id, _)) => ids.has(id))
  }
}

// The nth row with some cells is still the nth row with those.
test "records follow their lines through any edit" (
  lines: List<(Drawn, Bool)>,
  edited: List<Drawn>,
) {
  (before, after) = (named(lines.map(line => line.0)), named(edited))
  var project = drawn_project(before, has_teams: true)
  var expected = List<Int?>.filled(after.size, none)
  var lost = List<Text>()
  for at, line in before {
    if not lines[at].1 { continue }
    record(edit project, "S{at + 3}", 100 + at)
    turn = before[..at].count(other => other.cells() == line.cells())
    alike = List.filled_by(after.size, i => i).filter(i => after[i].cells() == line.cells())
    if alike.get(turn) is some(i) { expected[i] = 100 + at } else { lost.push("S{at + 3}") }
  }

  expect retype(edit project, drawn_project(after, has_teams: true).lists.survey) == lost
  expect project.ledger.rows()[2..]
      .map(row => if row.record is none { none } else { some(Int(row.counted())) })
    == expected
}

fn named(lines: [Drawn]) -> List<Drawn> {
  lines.map(line => Drawn { ..line, place: line.place % 2, places: 1 })
}

// Two of the schools share a name. A line with no room either is listed as an unnamed site.
const schools: List<Str> = ["Elm,Gym,1 Elm St", "Elm,Gym,9 Ash St", "Birch,Gym,1 Elm St", "Fir,,"]

// Returns the survey, and the id of each school's line that has no name.
fn schools_with(room: Str, order: [Few], changed: [Bool] = []) -> (Text, Map<Int, Text>) {
  var lines: List<Text> = ["Oak,,,40,OK,Yes,"], ids = Map<Int, Text>()
  for school in order {
    if ids.has(school) { continue }
    places = if changed.get(school) == true { "120" } else { "" }
    lines.extend(["{schools[school]},300,OK,Yes,", ",{room},,{places},,No,T{school}"])
    ids[school] = "S{lines.size + 1}"
  }

  ("{headings},Team\n{lines.join("\n")}", ids)
}

test "a record on a line with no name stays under its own building, or is reported as dropped" (
  before: [Few; 3],
  after: [Few; 3],
  changed: [Bool; 4],
  has_room: Bool,
) {
  room = if has_room { "Cafeteria" } else { "" }
  ((saved, old_ids), (edited, new_ids)) =
    (schools_with(room, before), schools_with(room, after, changed: changed))
  var project = decided(saved), kept = List<(Text, Finding)>(), lost = List<Text>()
  for school, id in old_ids {
    record(edit project, id, 100 + school)
    if new_ids.get(school) is some(new_id) and not changed[school] {
      kept.push((new_id, :counted(100 + school)))
    } else {
      lost.push(id)
    }
  }

  expect retype(edit project, edited) == lost
  expect records_in(project) == kept.sorted_by(it => it.0)
}

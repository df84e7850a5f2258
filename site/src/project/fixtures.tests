// Short ways to make a project, edit it and read it back in the tests.
import ../reading/fixtures { today }
import ../reading/meanings { Meaning, status_key }
import ../rules/fixtures as rule_fixtures { tie }
import ../rules/ledger { Ledger }
import ../rules/records { Report, set_record }
import ../rules/rows { Finding }
import ../rules/sites { Role }
import ./project { Project }
import ./two_lists { Lists }

pub const plan = "Name,Capacity\nElm High,600"
pub const headings = "Name,Room,Address,Capacity,Status,Visited"

pub fn survey_of(lines: [Text]) -> Text { "{headings}\n{lines.join("\n")}" }

// Each of the survey's rows is a site of its own, so that it's plain which decisions last.
pub fn decided(survey: Str) -> Project {
  lists = Lists { county: "", plan, survey }
  var ledger = Ledger(lists.rows(today))
  for row in ledger.rows()[1..] { _ = ledger.decide(tie([row.id])) }
  Project { lists, ledger }
}

pub fn with_meaning(lists: Lists, status: Str, meaning: Meaning) -> Lists {
  var meant = lists
  meant.meanings[status_key(status)] = meaning
  meant
}

// Those of the survey's rows.
pub fn findings_and_sites(project: Project) -> List<(Finding, Int?)> {
  project.ledger.entries[1..].map(entry => (entry.row.finding, entry.site))
}

pub fn decisions(project: Project) -> List<List<(Text, Role)>> {
  project.ledger.sites().map(site => site.entries.map(entry => (entry.row.id, entry.role)))
}

pub fn records_in(project: Project) -> List<(Text, Finding)> {
  project.ledger.rows().filter(row => row.record is not none).map(row => (row.id, row.finding))
}

pub fn record(edit project: Project, id: Str, places: Int) {
  row = project.ledger.rows().first_where(it => it.id == id) else panic("it's a row")
  set_record(
    edit project.ledger,
    row,
    Report { finding: :counted(places), day: today, who: "Jo" },
    today,
  )
}

// Returns the old ids of the rows whose records are dropped.
pub fn retype(edit project: Project, survey: Str) -> List<Text> {
  project.use_lists(Lists { ..project.lists, survey }, today).map(row => row.id)
}

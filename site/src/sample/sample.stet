// An invented county, for a first visit.
import time { Date }
import ../matching/profile { Profile }
import ../matching/suggestions { suggest }
import ../project/project { Project }
import ../project/two_lists { Lists }
import ../rules/ledger { Ledger }

const plan: Str = embed "plan.csv"
const survey: Str = embed "survey.tsv"

pub const lists = Lists { county: "Sable County", plan, survey }

// Its survey has no dates, so it reads the same on any day.
const any_day = Date { year: 2026, month: 6, day: 1 }

// The example opens partway through, so that the chart already has something to say.
const head_start: List<Str> = ["P6", "P7", "P11", "P15", "P17", "P18", "P21", "S24"]

pub fn example() -> Project {
  rows = lists.rows(any_day) catch _ { panic("the example's lists can be read") }
  var ledger = Ledger(rows)
  for suggestion in suggest(rows.map(row => Profile(row))) {
    if not head_start.has(suggestion.id) { continue }
    _ = ledger.decide(suggestion.chosen) catch _ { panic("no two suggestions share a row") }
  }

  Project { lists, ledger }
}

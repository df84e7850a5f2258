// Everything that's saved: the two lists as they were pasted, and what has been decided.
import json { Json }
import ./reading/paste { Unreadable, places_choices, read_list }
import ./rules/carry_over { carry_over }
import ./rules/ledger { Ledger }
import ./rules/rows { Row, have_distinct_ids }

// A pick is the heading of the column that the planner chose for a list's places.
pub data Lists {
  county: Text,
  plan: Text,
  survey: Text,
  plan_pick: Text? = none,
  survey_pick: Text? = none,
}

pub Lists is Json

pub fn Lists.rows(self) -> List<Row> fails Unreadable {
  claim if succeeds { have_distinct_ids(result) }

  read_list(:plan, @plan, pick: @plan_pick).rows
    + read_list(:survey, @survey, pick: @survey_pick).rows
}

// A pick lasts only as long as its heading does.
pub fn Lists.without_stale_picks(self) -> Lists {
  Lists {
    ..self,
    plan_pick: places_choices(@plan).first_where(choice => choice == @plan_pick),
    survey_pick: places_choices(@survey).first_where(choice => choice == @survey_pick),
  }
}

pub data Project { lists: Lists, ledger: Ledger }
pub Project is Json

pub fn Project.use_lists(edit self, typed: Lists) fails Unreadable {
  claim if fails { identical(self, old self) }

  lists = typed.without_stale_picks()
  self = Project { ledger: carry_over(@ledger, lists.rows()), lists }
}

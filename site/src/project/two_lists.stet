// All that the planner types and picks in the dialog for the two lists.
import json { Json }
import time { Date }
import ../reading/lines { Unreadable }
import ../reading/meanings { Meanings }
import ../reading/paste { read_list }
import ../reading/sheet { places_choices, status_question }
import ../reading/status_column { Picks, StatusPick }
import ../reading/statuses { lasting_meanings }
import ../rules/rows { Row, have_distinct_ids }

pub data Lists {
  county: Text,
  plan: Text,
  survey: Text,
  plan_picks: Picks = Picks {},
  survey_picks: Picks = Picks {},
  meanings: Meanings = Map(),
}

// Every version of the page has saved the lists like this, so each can open the others' work.
pub data SavedLists {
  county: Text,
  plan: Text,
  survey: Text,
  plan_pick: Text? = none,
  survey_pick: Text? = none,
  status_pick: StatusPick? = none,
  meanings: Meanings = Map(),
}

pub SavedLists is Json

pub Lists is StandIn {
  fn stand_in(self) -> SavedLists {
    SavedLists {
      county: @county,
      plan: @plan,
      survey: @survey,
      plan_pick: @plan_picks.places,
      survey_pick: @survey_picks.places,
      status_pick: @survey_picks.status,
      meanings: @meanings,
    }
  }

  fn from_stand_in(take saved: SavedLists) -> Lists? {
    Lists {
      county: saved.county,
      plan: saved.plan,
      survey: saved.survey,
      plan_picks: Picks { places: saved.plan_pick },
      survey_picks: Picks { places: saved.survey_pick, status: saved.status_pick },
      meanings: saved.meanings,
    }
  }
}

// Nothing is lost either way, since the plan never has a pick of the status.
pub proof fn saving_loses_nothing(saved: SavedLists, lists: Lists) {
  claim Lists.from_stand_in(saved) is some(opened) and opened.stand_in() == saved
  claim if lists.plan_picks.status is none { Lists.from_stand_in(lists.stand_in()) == lists }
}

pub fn Lists.rows(self, today: Date) -> List<Row> fails Unreadable {
  claim if succeeds {
    have_distinct_ids(result) and are_read_from(result, self, today)
  }

  claim if succeeds {
    every row in result { row.record is none }
  }

  read_list(:plan, @plan, today, picks: @plan_picks).rows
    + read_list(:survey, @survey, today, picks: @survey_picks, meanings: @meanings).rows
}

// Each list is read as what it is, and with its own picks. Only the survey has meanings.
pub spec fn are_read_from(rows: [Row], lists: Lists, today: Date) -> Bool {
  read_list(:plan, lists.plan, today, picks: lists.plan_picks) returns plan
    and read_list(
      :survey,
      lists.survey,
      today,
      picks: lists.survey_picks,
      meanings: lists.meanings,
    ) returns survey
    and rows == plan.rows + survey.rows
}

// A pick lasts only as long as its heading does, and a meaning as long as its status.
pub fn Lists.without_stale_choices(self) -> Lists {
  claim result.county == @county and result.plan == @plan and result.survey == @survey
  claim result.plan_picks == Picks { places: still_offered(@plan_picks.places, @plan) }
  claim result.survey_picks == Picks {
    places: still_offered(@survey_picks.places, @survey),
    status: status_question(@survey, @survey_picks).pick,
  }

  claim result.meanings == lasting_meanings(@meanings, @survey, @survey_picks)

  Lists {
    ..self,
    plan_picks: Picks { places: lasting_places(@plan, @plan_picks) },
    survey_picks: Picks {
      places: lasting_places(@survey, @survey_picks),
      status: status_question(@survey, @survey_picks).pick,
    },
    meanings: lasting_meanings(@meanings, @survey, @survey_picks),
  }
}

fn lasting_places(text: Str, picks: Picks) -> Text? {
  places_choices(text).first_where(choice => choice == picks.places)
}

spec fn still_offered(pick: Text?, text: Str) -> Text? {
  if pick is some(heading) and places_choices(text).has(heading) { pick } else { none }
}

// Takes each part that was edited since `base`, and the rest from `latest`.
pub fn Lists.applied_to(self, latest: Lists, base: Lists) -> Lists {
  var merged = latest
  if @county != base.county { merged.county = @county }
  if (@plan, @plan_picks) != (base.plan, base.plan_picks) {
    (merged.plan, merged.plan_picks) = (@plan, @plan_picks)
  }

  if (@survey, @survey_picks) != (base.survey, base.survey_picks) {
    (merged.survey, merged.survey_picks) = (@survey, @survey_picks)
  }

  merged.meanings.retain((status, _) => @meanings.has(status) or not base.meanings.has(status))
  for status, meaning in @meanings {
    if base.meanings.get(status) != meaning { merged.meanings[status] = meaning }
  }

  merged
}

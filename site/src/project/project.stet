// Everything that's saved: the two lists as they were pasted, and what has been decided.
import json { Json }
import time { Date }
import ../reading/lines { Unreadable }
import ../reading/meanings { Meanings }
import ../reading/paste { read_list, survey_rows }
import ../reading/sheet { places_choices, status_question }
import ../reading/status_column { Picks, StatusPick }
import ../reading/statuses { lasting_meanings }
import ../reading/survey_cells { survey_cells }
import ../rules/carry_over { carry_over }
import ../rules/follow_records { Followed, Line, follow_records, lines_of }
import ../rules/ledger { Ledger }
import ../rules/reread { Readings, reread }
import ../rules/rounding { Rounding }
import ../rules/rows { Row, by_id, have_distinct_ids }
import ../rules/unchanged {
  is_followed, keeps_records, keeps_sites, records_are_kept, records_stay_put,
  lines_keep_records_put, sites_are_kept,
}

// A pick is the heading of the column that the planner chose for a list's places, or for the
// survey's status.
pub data Lists {
  county: Text,
  plan: Text,
  survey: Text,
  plan_pick: Text? = none,
  survey_pick: Text? = none,
  status_pick: StatusPick? = none,
  meanings: Meanings = Map(),
}

pub Lists is Json

pub fn Lists.survey_picks(self) -> Picks { Picks { places: @survey_pick, status: @status_pick } }

pub fn Lists.rows(self, today: Date) -> List<Row> fails Unreadable {
  claim if succeeds {
    have_distinct_ids(result) and are_read_from(result, self, today)
  }

  claim if succeeds {
    every row in result { row.record is none }
  }

  read_list(:plan, @plan, today, picks: Picks { places: @plan_pick }).rows
    + read_list(:survey, @survey, today, picks: @survey_picks(), meanings: @meanings).rows
}

// Each list is read as what it is, and with its own picks. Only the survey has meanings.
spec fn are_read_from(rows: [Row], lists: Lists, today: Date) -> Bool {
  read_list(:plan, lists.plan, today, picks: Picks { places: lists.plan_pick }) returns plan
    and read_list(
      :survey,
      lists.survey,
      today,
      picks: lists.survey_picks(),
      meanings: lists.meanings,
    ) returns survey
    and rows == plan.rows + survey.rows
}

// A pick lasts only as long as its heading does, and a meaning as long as its status.
pub fn Lists.without_stale_choices(self) -> Lists {
  claim result.county == @county and result.plan == @plan and result.survey == @survey
  claim result.plan_pick
    == if @plan_pick is some(pick) and places_choices(@plan).has(pick) { @plan_pick } else { none }
  claim result.survey_pick
    == if @survey_pick is some(pick) and places_choices(@survey).has(pick) {
      @survey_pick
    } else {
      none
    }

  claim result.status_pick == status_question(@survey, @survey_picks()).pick
  claim result.meanings == lasting_meanings(@meanings, @survey, @survey_picks())

  Lists {
    ..self,
    plan_pick: places_choices(@plan).first_where(choice => choice == @plan_pick),
    survey_pick: places_choices(@survey).first_where(choice => choice == @survey_pick),
    status_pick: status_question(@survey, @survey_picks()).pick,
    meanings: lasting_meanings(@meanings, @survey, @survey_picks()),
  }
}

// Takes each part that was edited since `base`, and the rest from `latest`.
pub fn Lists.applied_to(self, latest: Lists, base: Lists) -> Lists {
  var merged = latest
  if @county != base.county { merged.county = @county }
  if (@plan, @plan_pick) != (base.plan, base.plan_pick) {
    (merged.plan, merged.plan_pick) = (@plan, @plan_pick)
  }

  if (@survey, @survey_picks()) != (base.survey, base.survey_picks()) {
    (merged.survey, merged.survey_pick, merged.status_pick) = (@survey, @survey_pick, @status_pick)
  }

  merged.meanings.retain((status, _) => @meanings.has(status) or not base.meanings.has(status))
  for status, meaning in @meanings {
    if base.meanings.get(status) != meaning { merged.meanings[status] = meaning }
  }

  merged
}

pub data Project { lists: Lists, ledger: Ledger, rounding: Rounding = :exact }
pub Project is Json

pub fn Project.set_rounding(edit self, rounding: Rounding) {
  // It changes no row, decision, meaning or record.
  claim identical(@lists, old @lists) and identical(@ledger, old @ledger)
  claim @rounding == rounding

  @rounding = rounding
}

// Returns the rows whose records it drops.
pub fn Project.use_lists(edit self, typed: Lists, today: Date) -> ignorable List<Row>
    fails Unreadable {
  // But for her records, the rows that are charted are just those that are read from the lists
  // that are saved.
  claim if succeeds {
    are_read_from(@ledger.entries.map(entry => entry.row.without_record()), @lists, today)
  }

  claim if succeeds { @lists == typed.without_stale_choices() }

  // Whatever records and meanings there are, it keeps the records and the decisions whose rows are
  // unchanged.
  claim if succeeds
      and @lists.rows(today) returns rows
      and (old self).saved_lines(typed) returns was
      and (old self).typed_lines(rows, typed) returns now
      and (old self).readings_with(typed, today) returns meant {
    keeps_records((old @ledger).entries, @ledger.entries.map(entry => entry.row), result, was, now)
      and keeps_sites((old @ledger).entries, @ledger.entries, result, was, now, meant)
  }

  // A record never goes to another building's room.
  claim if succeeds {
    records_stay_put(
      (old @ledger).entries,
      @ledger.entries.map(entry => entry.row),
      typed.survey == (old @lists).survey,
    )
  }

  // The last stage is `carry_over`, so no site is kept in part, and no other is made.
  claim if succeeds {
    @lists.rows(today) returns rows
      and @ledger == carried_over(
        (old self).with_records_on(rows, typed),
        (old self).readings_with(typed, today),
      )
  }

  // With no record and no change of meaning, that's just a matter of which rows are unchanged.
  claim if succeeds
      and typed.meanings == (old @lists).meanings
      and every entry in (old @ledger).entries { entry.row.record is none } {
    @lists.rows(today) returns rows and @ledger == carry_over(old @ledger, rows)
  }

  claim @rounding == old @rounding
  claim if fails { identical(self, old self) }

  lists = typed.without_stale_choices()
  fresh = lists.rows(today)
  followed = @with_records_on(fresh, typed)
  dropped = followed.dropped_from(@ledger)
  readings = @readings_with(typed, today)
  earlier = reread(followed.earlier, readings, followed.rows)
  ledger = carry_over(earlier, followed.rows)

  spec old_lines = @saved_lines(typed)
  spec new_lines = @typed_lines(fresh, typed)
  proof records_are_kept(@ledger.entries, fresh, followed, dropped, old_lines, new_lines)
  proof sites_are_kept(
    @ledger.entries, fresh, followed, earlier.entries, ledger.entries, dropped, old_lines,
    new_lines, readings,
  )
  self = Project { ledger, lists, rounding: @rounding }
  dropped
}

spec fn carried_over(followed: Followed, readings: Readings) -> Ledger {
  carry_over(reread(followed.earlier, readings, followed.rows), followed.rows)
}

spec fn saved_picks(saved: Lists, typed: Lists) -> Picks {
  Picks {
    places: if saved.survey_pick is some(pick) { pick } else { typed.survey_pick },
    status: if saved.status_pick is some(pick) { pick } else { typed.status_pick },
  }
}

spec fn Project.saved_lines(self, typed: Lists) -> Map<Text, Line> {
  cells = survey_cells(@lists.survey, saved_picks(@lists, typed))
  lines_of(@ledger.rows(), cells, typed.survey == @lists.survey)
}

spec fn Project.typed_lines(self, rows: [Row], typed: Lists) -> Map<Text, Line> {
  lines_of(rows, survey_cells(typed.survey, typed.survey_picks()), typed.survey == @lists.survey)
}

// `rows` are those of the typed lists.
fn Project.with_records_on(self, rows: [Row], typed: Lists) -> Followed {
  proved require have_distinct_ids(rows) and every row in rows { row.record is none }
  claim is_followed(result, @ledger.entries, @saved_lines(typed), rows, @typed_lines(rows, typed))
  claim records_stay_put(@ledger.entries, result.rows, typed.survey == @lists.survey)
  claim result.rows.size == rows.size
    and every i, row in rows { result.rows[i].without_record() == row.without_record() }

  if @ledger.entries.all(entry => entry.row.record is none) {
    return Followed { rows, earlier: @ledger, survivors: [] }
  }

  is_same_survey = typed.survey == @lists.survey
  saved_cells = survey_cells(@lists.survey, @picks_for_saved_survey(typed))
  was = lines_of(@ledger.rows(), saved_cells, is_same_survey)
  now = lines_of(rows, survey_cells(typed.survey, typed.survey_picks()), is_same_survey)
  followed = follow_records(@ledger, was, rows, now)
  proof lines_keep_records_put(@ledger.entries, rows, followed, was, now, is_same_survey)
  followed
}

// The saved survey, with its own meanings and with the typed ones. It's only read if they differ.
fn Project.readings_with(self, typed: Lists, today: Date) -> Readings {
  spec picks = saved_picks(@lists, typed)
  claim result.are_as_read()
  claim if typed.meanings == @lists.meanings {
    result.before.is_empty() and result.after.is_empty()
  } else {
    result.before == by_id(survey_rows(@lists.survey, today, picks, @lists.meanings))
      and result.after == by_id(survey_rows(@lists.survey, today, picks, typed.meanings))
  }

  if typed.meanings == @lists.meanings { return Readings { before: Map(), after: Map() } }
  saved = @picks_for_saved_survey(typed)
  Readings {
    before: by_id(survey_rows(@lists.survey, today, saved, @lists.meanings)),
    after: by_id(survey_rows(@lists.survey, today, saved, typed.meanings)),
  }
}

// An earlier version may have saved it without a pick that it needs.
fn Project.picks_for_saved_survey(self, typed: Lists) -> Picks {
  var picks = @lists.survey_picks()
  if picks.places is none { picks.places = typed.survey_pick }
  if picks.status is none { picks.status = typed.status_pick }
  picks
}

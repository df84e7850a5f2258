// Everything that's saved, and what a use of the lists does to it.
import json { Json }
import time { Date }
import ../reading/lines { Unreadable }
import ../reading/paste { survey_rows }
import ../reading/status_column { Picks }
import ../reading/survey_cells { survey_cells }
import ../rules/carry_over { carry_over }
import ../rules/follow_meanings { MeaningChange, follow_meanings }
import ../rules/follow_records { Followed, LineKey, follow_records, line_keys }
import ../rules/ledger { Ledger }
import ../rules/rounding { Rounding }
import ../rules/rows { Row, by_id, have_distinct_ids }
import ../rules/unchanged {
  is_followed, keeps_records, keeps_sites, records_are_kept, records_stay_put,
  lines_keep_records_put, sites_are_kept,
}
import ./two_lists { Lists, are_read_from }

pub data Project { lists: Lists, ledger: Ledger, rounding: Rounding = :exact }
pub Project is Json

pub fn Project.set_rounding(edit self, rounding: Rounding) {
  // It changes no row, decision, meaning or record.
  claim identical(@lists, old @lists) and identical(@ledger, old @ledger)
  claim @rounding == rounding

  @rounding = rounding
}

// Reads the typed lists afresh, and keeps what it can of the planner's work. A decision is kept if
// its rows still read the same. So two stages first restate the old ledger, to hide the differences
// that mustn't cost her one, and the third compares that with the new rows.
//
// Returns the rows whose records it drops.
pub fn Project.use_lists(edit self, typed: Lists, today: Date) -> ignorable List<Row>
    fails Unreadable {
  // But for her records, the rows that are charted are just those that are read from the lists
  // that are saved.
  claim if succeeds {
    are_read_from(@ledger.entries.map(entry => entry.row.without_record()), @lists, today)
  }

  claim if succeeds { @lists == typed.without_stale_choices() }

  // Whatever records and meanings there are, it keeps the records and the decisions whose rows are
  // unchanged.
  claim if succeeds
      and @lists.rows(today) returns rows
      and (old self).saved_keys(typed) returns was
      and (old self).typed_keys(rows, typed) returns now
      and (old self).change_of_meanings(typed, today) returns change {
    keeps_records((old @ledger).entries, @ledger.entries.map(entry => entry.row), result, was, now)
      and keeps_sites((old @ledger).entries, @ledger.entries, result, was, now, change)
  }

  // A record never goes to another building's room.
  claim if succeeds {
    records_stay_put(
      (old @ledger).entries,
      @ledger.entries.map(entry => entry.row),
      typed.survey == (old @lists).survey,
    )
  }

  // The last stage is `carry_over`, so no site is kept in part, and no other is made.
  claim if succeeds {
    @lists.rows(today) returns rows
      and @ledger == carried_over(
        (old self).follow_records_to(rows, typed),
        (old self).change_of_meanings(typed, today),
      )
  }

  // With no record and no change of meaning, that's just a matter of which rows are unchanged.
  claim if succeeds
      and typed.meanings == (old @lists).meanings
      and every entry in (old @ledger).entries { entry.row.record is none } {
    @lists.rows(today) returns rows and @ledger == carry_over(old @ledger, rows)
  }

  claim @rounding == old @rounding
  claim if fails { identical(self, old self) }

  lists = typed.without_stale_choices()
  fresh = lists.rows(today)

  // Each record goes to its line's new row, and its old row is made to read like that one.
  followed = @follow_records_to(fresh, typed)
  dropped = followed.dropped_from(@ledger)

  // The other old rows are made to read as the typed meanings have them.
  change = @change_of_meanings(typed, today)
  restated = follow_meanings(followed.earlier, change, followed.rows)

  // Each site whose rows are all still there is tied to the new ones.
  ledger = carry_over(restated, followed.rows)

  spec old_keys = @saved_keys(typed)
  spec new_keys = @typed_keys(fresh, typed)
  proof records_are_kept(@ledger.entries, fresh, followed, dropped, old_keys, new_keys)
  proof sites_are_kept(
    @ledger.entries, fresh, followed, restated.entries, ledger.entries, dropped, old_keys, new_keys,
    change,
  )
  self = Project { ledger, lists, rounding: @rounding }
  dropped
}

spec fn carried_over(followed: Followed, change: MeaningChange) -> Ledger {
  carry_over(follow_meanings(followed.earlier, change, followed.rows), followed.rows)
}

spec fn saved_picks(saved: Picks, typed: Picks) -> Picks {
  Picks {
    places: if saved.places is some(pick) { pick } else { typed.places },
    status: if saved.status is some(pick) { pick } else { typed.status },
  }
}

spec fn Project.saved_keys(self, typed: Lists) -> Map<Text, LineKey> {
  cells = survey_cells(@lists.survey, saved_picks(@lists.survey_picks, typed.survey_picks))
  line_keys(@ledger.rows(), cells, typed.survey == @lists.survey)
}

spec fn Project.typed_keys(self, rows: [Row], typed: Lists) -> Map<Text, LineKey> {
  line_keys(rows, survey_cells(typed.survey, typed.survey_picks), typed.survey == @lists.survey)
}

// `rows` are those of the typed lists.
fn Project.follow_records_to(self, rows: [Row], typed: Lists) -> Followed {
  proved require have_distinct_ids(rows) and every row in rows { row.record is none }
  claim is_followed(result, @ledger.entries, @saved_keys(typed), rows, @typed_keys(rows, typed))
  claim records_stay_put(@ledger.entries, result.rows, typed.survey == @lists.survey)
  claim result.rows.size == rows.size
    and every i, row in rows { result.rows[i].without_record() == row.without_record() }

  if @ledger.entries.all(entry => entry.row.record is none) {
    return Followed { rows, earlier: @ledger, survivors: [] }
  }

  is_same_survey = typed.survey == @lists.survey
  saved_cells = survey_cells(@lists.survey, @picks_for_saved_survey(typed))
  was = line_keys(@ledger.rows(), saved_cells, is_same_survey)
  now = line_keys(rows, survey_cells(typed.survey, typed.survey_picks), is_same_survey)
  followed = follow_records(@ledger, was, rows, now)
  proof lines_keep_records_put(@ledger.entries, rows, followed, was, now, is_same_survey)
  followed
}

// The saved survey, with its own meanings and with the typed ones. It's only read if they differ.
fn Project.change_of_meanings(self, typed: Lists, today: Date) -> MeaningChange {
  spec picks = saved_picks(@lists.survey_picks, typed.survey_picks)
  claim result.is_as_read()
  claim if typed.meanings == @lists.meanings {
    result.before.is_empty() and result.after.is_empty()
  } else {
    result.before == by_id(survey_rows(@lists.survey, today, picks, @lists.meanings))
      and result.after == by_id(survey_rows(@lists.survey, today, picks, typed.meanings))
  }

  if typed.meanings == @lists.meanings { return MeaningChange { before: Map(), after: Map() } }
  saved = @picks_for_saved_survey(typed)
  MeaningChange {
    before: by_id(survey_rows(@lists.survey, today, saved, @lists.meanings)),
    after: by_id(survey_rows(@lists.survey, today, saved, typed.meanings)),
  }
}

// An earlier version may have saved it without a pick that it needs.
fn Project.picks_for_saved_survey(self, typed: Lists) -> Picks {
  var picks = @lists.survey_picks
  if picks.places is none { picks.places = typed.survey_picks.places }
  if picks.status is none { picks.status = typed.survey_picks.status }
  picks
}

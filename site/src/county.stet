// The county that's open, which is saved in the browser, and all that follows from it.
import locale
import storage
import time
import ./chart/bands { lay_out, redrawn }
import ./matching/profile { Profile }
import ./matching/suggestions { suggest }
import ./project/two_lists { Lists }
import ./reading/lines { Unreadable }
import ./rules/ledger { Ledger, Match }
import ./rules/records { Objection, Report }
import ./rules/rounding { Rounding, rounded }
import ./rules/rows { Row }
import ./rules/waterfall
import ./sample/sample

live store = storage.slot("county", sample.example())

// The planner's own date. The chart doesn't follow it, since that's drawn from the saved rows.
pub var today = local_today()

fn local_today() -> time.Date {
  locale.local_date(Clock.now()) else panic("a browser knows its own time zone")
}

pub fn check_date() { @today = local_today() }

// Another tab may have read the lists on a later day than this one was opened.
task follow_readings {
  restart on @rows

  check_date()
}

pub live is_unreadable = @store.is_unreadable
pub live lists = @store.value.lists
pub live ledger = @store.value.ledger
pub live rounding = @store.value.rounding
pub live name = if @lists.county.is_blank() { "The county" } else { "{@lists.county.trim()}" }
pub live is_example = @lists.plan == sample.lists.plan and @lists.survey == sample.lists.survey

pub live rows = @ledger.rows()
pub live profiles = @rows.map(row => Profile(row))

live undecided_ids =
  Set.of(@ledger.entries.filter(entry => entry.site is none).map(entry => entry.row.id))

pub live undecided = @profiles.filter(profile => @undecided_ids.has(profile.row.id))
live decided = @profiles.filter(profile => not @undecided_ids.has(profile.row.id))
pub live queue = suggest(@undecided, decided: @decided)

pub live bars = waterfall.bars(@ledger)
pub live chart = lay_out(@ledger, @bars, @queue)
pub live sites = @ledger.sites()

// The chart as it's drawn. The desk, the download and the rows behind a step use the exact one.
pub live shown_chart = redrawn(@chart, rounded(@bars, @rounding))

pub fn set_rounding(chosen: Rounding) { @store.change(project => project.set_rounding(chosen)) }

// Returns the new site's number, or none if another tab has just decided one of these rows.
pub fn decide(chosen: Match) -> Int? {
  @store.change(project => project.ledger.decide(chosen)) catch _ { return none }
}

// Leaves out any match that another tab has just decided a row of.
pub fn decide_all(matches: [Match]) {
  @store.change(project => {
    for chosen in matches {
      _ = project.ledger.decide(chosen) catch _ { continue }
    }
  })
}

pub fn undo(site: Int) { @store.change(project => project.ledger.undo(site)) }

pub fn undo_all() {
  @store.change(project => project.ledger = Ledger(project.ledger.rows()))
}

// With no report, this removes the row's record.
pub fn set_record(seen: Row, report: Report?) fails Objection {
  check_date()
  day = @today
  @store.change(project => records.set_record(edit project.ledger, seen, report, day))
}

pub fn load_example() { @store.set(sample.example()) }

// `dropped` has the rows whose records would go.
pub data Preview { ledger: Ledger, dropped: List<Row> }

// What using these lists would do, or none while one of them can't be read.
pub fn preview_lists(typed: Lists) -> Preview? {
  var project = copy @store.value
  dropped = project.use_lists(typed, @today) catch _ { return none }
  Preview { ledger: project.ledger, dropped }
}

pub fn replace_lists(typed: Lists) fails Unreadable {
  check_date()
  day = @today
  _ = @store.change(project => project.use_lists(typed, day))
}

import widgets/dialog
import ../county
import ../desk/draft
import ../project/two_lists { Lists }
import ../records/provenance { Provenance }
import ../rules/rows { Row }
import ../sample/sample
import ../wording { count_of }
import ./list_field { PlanField, SurveyField }

const blank = Lists { county: "", plan: "", survey: "" }

var is_open = false
var typed = blank

// The lists that `typed` is an edit of. Escape leaves this, so that what was typed isn't lost.
var begun_from: Lists? = none
var has_clash = false

pub live is_edited = @begun_from is some(base) and base != @typed

pub fn open() {
  start = if county.is_example { blank } else { county.lists }
  if not @is_edited { (@typed, @begun_from, @has_clash) = (start, start, false) }

  @is_open = true
}

// Otherwise, using these lists would undo what another tab has saved meanwhile.
task follow_other_tabs {
  restart on county.lists

  base = @begun_from else return
  if county.is_example { return }
  merged = @typed.applied_to(county.lists, base)
  if merged != county.lists.applied_to(@typed, base) { @has_clash = true }
  (@typed, @begun_from) = (merged, county.lists)
}

// The dialog says what using the lists would do, and may be left open overnight.
task follow_date {
  run while @is_open

  loop {
    county.check_date()
    await sleep(1m)
  }
}

fn close_and_forget() { (@is_open, @begun_from) = (false, none) }

// While the example is open, the dialog starts blank, and this is the way back to its meanings.
fn fill_in_example() {
  @typed = sample.lists
  if county.is_example { @typed.meanings = county.lists.meanings }
}

fn apply() {
  county.replace_lists(@typed) catch _ { return }
  close_and_forget()
}

pub view ListsDialog() {
  if @is_open {
    <dialog.AlertDialog class="lists" aria-label="The two lists" on.close={@is_open = false}>
      <Form/>
    </dialog.AlertDialog>
  }
}

view Form() {
  live edited = county.preview_lists(@typed)
  live recorded = if @edited is some(edited) {
    edited.ledger.rows().filter(row => row.record is not none)
  } else {
    []
  }

  <form on.submit={apply()}>
    <h2>"The two lists"</h2>
    <p>
      "Copy each from its spreadsheet, headings included. A building counts as closed only if its status plainly says so, as in “Closed”, “Demolished” or “Sold”, or you give it that meaning. Nothing leaves this browser."
    </p>
    <label class="county">
      "County" <input placeholder="Elm County" value={edit @typed.county}/>
    </label>
    <div class="pair">
      <PlanField text={edit @typed.plan} picks={edit @typed.plan_picks}/>
      <SurveyField
        text={edit @typed.survey}
        picks={edit @typed.survey_picks}
        meanings={edit @typed.meanings}
        recorded={@recorded}
      />
    </div>
    if @edited is some(edited) and not county.sites.is_empty() {
      <Consequence kept={edited.ledger.sites().size}/>
    }
    if @edited is some(edited) and not edited.dropped.is_empty() {
      <DroppedRecords rows={edited.dropped}/>
    }
    if @has_clash {
      <p class="clash warning" role="alert">
        "Another tab has changed something that you’re editing here. Your version would replace it."
      </p>
    }
    <footer>
      <button class="primary" disabled={@edited is none}>"Use these lists"</button>
      <button type="button" class="ghost" on.click={close_and_forget()}>"Cancel"</button>
      if @typed.plan.is_blank() and @typed.survey.is_blank() {
        <button type="button" class="ghost" on.click={fill_in_example()}>
          "Fill in the example"
        </button>
      }
    </footer>
  </form>
}

view Consequence(kept: Int) {
  live lost = county.sites.size - kept

  <p class="consequence" class.warning={@lost > 0}>
    "This keeps {kept} of the {count_of(county.sites.size, "decision")} made so far."
    if @lost > 0 {
      " A decision is dropped when any of its rows has changed or gone, or is now left out as a total."
    }
  </p>
}

view DroppedRecords(rows: [Row]) {
  <div class="dropped">
    <p class="warning">
      "This drops {count_of(rows.size, "record")}. A record is dropped when its line has changed or gone, is under another building, or is now left out."
    </p>
    <ul>
      for row in rows {
        <li><span class="row-id">{row.id}</span> " {row.title()} " <Provenance row={row}/></li>
      }
    </ul>
  </div>
}

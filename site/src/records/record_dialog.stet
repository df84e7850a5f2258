// Where the planner records her own finding on a survey row.
import time { Date }
import unicode
import widgets/dialog
import ../county
import ../desk/draft
import ../reading/findings { read_places }
import ../rules/records { Objection, Report }
import ../rules/rows { Finding, Row }
import ../wording { finding_text, survey_said }

table Kind  | label: Str {
  counted   | "A number of places"
  closed    | "Closed"
  unvisited | "Not visited"
}

data Typed { kind: Kind = :counted, places: Text = "", day: Date? = none, who: Text = "" }

fn Typed.of(row: Row) -> Typed {
  record = row.record else return Typed {}
  visit = Typed { day: record.day, who: record.who }
  match row.finding {
    :closed => Typed { ..visit, kind: :closed }
    :unvisited => Typed { ..visit, kind: :unvisited }
    else => Typed { ..visit, places: finding_text(row) }
  }
}

fn Typed.report(self) -> Report fails Objection {
  finding: Finding = match @kind {
    :counted => :counted(read_places(@places) else fail Objection.no_number)
    :closed => :closed
    :unvisited => :unvisited
  }

  Report { finding, day: @day, who: unicode.trim(@who) }
}

// The row as it was when the dialog opened.
var subject: Row? = none
var typed = Typed {}
var objection: Objection? = none

pub live is_edited = @subject is some(row) and @typed != Typed.of(row)

fn open(row: Row) { (@subject, @typed, @objection) = (row, Typed.of(row), none) }

fn finish(row: Row, is_removal: Bool = false) {
  draft.keep_place()
  county.set_record(row, if is_removal { none } else { @typed.report() }) catch refused {
    @objection = refused
    return
  }

  @subject = none
}

pub view RecordButton(row: Row) {
  label = if row.record is none { "Record a finding" } else { "Change the record" }

  <button
    type="button"
    class="link record-button"
    aria-label="{label} on {row.id}"
    on.click={open(row)}
  >
    {label}
  </button>
}

pub view RecordDialog() {
  if @subject is some(row) {
    <dialog.AlertDialog class="recording" aria-label="Record a finding" on.close={@subject = none}>
      <Form row={row}/>
    </dialog.AlertDialog>
  }
}

view Form(row: Row) {
  <form on.submit={finish(row)} on.input={@objection = none}>
    <h2>"Record a finding"</h2>
    <p>
      <span class="row-id">{row.id}</span> " " <b>{row.title()}</b>
      <small>"{survey_said(row)} Your finding overrules that, and changes no decision."</small>
    </p>
    <label>
      "Finding"
      <select value={edit @typed.kind}>
        for kind in Kind.all { <option value={kind.name}>{kind.label}</option> }
      </select>
    </label>
    if @typed.kind == :counted {
      <label>
        "Number of places" <input inputmode="numeric" autofocus value={edit @typed.places}/>
      </label>
    }
    <label>"Day of the visit" <input type="date" value={edit @typed.day}/></label>
    <label>"Who went" <input value={edit @typed.who}/></label>
    if @typed.kind == :unvisited { <small>"The day and the name may be left blank."</small> }
    if @objection is some(objection) { <p class="danger" role="alert">{objection.message}</p> }
    <footer>
      <button class="primary">"Save the record"</button>
      <button type="button" class="ghost" on.click={@subject = none}>"Cancel"</button>
      if row.record is not none {
        <button type="button" class="ghost danger" on.click={finish(row, is_removal: true)}>
          "Remove the record"
        </button>
      }
    </footer>
  </form>
}

import text_search
import widgets/combobox
import ../county
import ../records/provenance { Provenance }
import ../rules/rows { Row }
import ../wording { finding_text }
import ./draft

const most_offered = 60

// Finds an undecided row to tie to the site that's on the desk.
pub view RowFinder() {
  var query = ""
  live found = county.undecided
    .map(profile => profile.row)
    .filter(row => not draft.chosen.has(row.id) and fits(row, @query))

  <combobox.Combobox
    aria-label="Tie another row to this site"
    placeholder="Tie another row to this site…"
    no_options="No undecided row matches."
    text={@query}
    options={@found[..min(@found.size, most_offered)]}
    mode={:auto_highlight}
    on.input={@query = value}
    on.pick={
      draft.add_row(value.id)
      @query = ""
    }
  >
    view row(row) {
      <span class="option">
        <span class="row-id">{row.id}</span>
        <span>{row.title()} <small>{row.address}</small><Provenance row={row}/></span>
        <b>{finding_text(row)}</b>
      </span>
    }
  </combobox.Combobox>
}

fn fits(row: Row, query: Str) -> Bool {
  text = "{row.id} {row.title()} {row.address} {row.note}"
  query.words().list().all(word => text_search.contains(text, word))
}

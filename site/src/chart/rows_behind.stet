// The rows of the two lists that a band of the chart is made of.
import fields
import extra/data_table
import ../records/provenance { Provenance }
import ../records/record_dialog { RecordButton }
import ../rules/sites { Entry }
import ../wording { count_of, details_text, finding_text, record_text, role_text }
import ./bands { Band, Piece }

// A table sorts and searches by plain fields, so a line has those and finds its piece by position.
data Line { id: Text, position: Int, name: Text, plan: Text, survey: Text, places: Int }
pub Line is fields.Fields

fn Line.new(position: Int, name: Str, piece: Piece) -> Line {
  Line {
    id: piece.id,
    position,
    name,
    plan: searched(piece, is_plan: true),
    survey: searched(piece),
    places: piece.places(),
  }
}

fn searched(piece: Piece, is_plan: Bool = false) -> Text {
  from_list(piece, is_plan)
    .map(
      entry => "{entry.row.id} {entry.row.title()} {details_text(entry.row)} {record_text(entry.row) else ""}"
    )
    .join(" ")
}

fn from_list(piece: Piece, is_plan: Bool) -> List<Entry> {
  piece.entries.filter(entry => entry.row.is_plan() == is_plan)
}

// `on.review` is given the id of an undecided row, and `on.undo` the number of a site.
pub view RowsBehind(band: Band, on.review: Text, on.undo: Int) {
  live lines =
    List.filled_by(band.pieces.size, i => Line(i, band.name_of(band.pieces[i]), band.pieces[i]))
  live columns = [
    data_table.column("name", "Site", cell_class: "wrap"),
    data_table.column(
      "plan",
      "The plan says",
      sortable: false,
      hidden: band.subject == :surveyed,
      cell_class: "wrap",
    ),
    data_table.column(
      "survey",
      "The survey found",
      sortable: false,
      hidden: band.subject == :promised,
      cell_class: "wrap",
    ),
    data_table.column("places", "Places", cell_class: "card-top"),
  ]

  // With an id of its own, the line that moves up after an undo has new buttons. So the
  // second half of a double click is dropped, where it would press the same one for another site.
  live table = data_table.table(@lines, line => line.id, @columns)

  <section class="tone-{band.subject.name()}">
    <header id="behind">
      <h2>
        "{band.subject.title()}: "
        <span>{band.figure()}</span>
        " from {count_of(band.pieces.size, if band.is_by_site() { "site" } else { "row" })}"
      </h2>
      <data_table.Search table={@table} label="Search these rows"/>
    </header>
    <data_table.Table
      table={@table}
      label="Rows behind {band.subject.title()}"
      empty="No rows are in this step."
    >
      view cell(line, field) {
        piece = band.pieces.get(line.position) else return
        match field {
          "name" => <SiteCell
            name={line.name}
            piece={piece}
            on.review={on.review(value)}
            on.undo={on.undo(value)}
          />
          "places" => <PlacesCell band={band} places={line.places}/>
          else => <Sources entries={from_list(piece, field == "plan")}/>
        }
      }
    </data_table.Table>
    if @table.page_count > 1 { <data_table.Footer table={@table}/> }
  </section>
}

view SiteCell(name: Str, piece: Piece, on.review: Text, on.undo: Int) {
  <div>
    <b class="site">{name}</b>
    if piece.entries[0].site is some(site) {
      <button class="link" aria-label="Undo the match of {name}" on.click={on.undo(site)}>
        "Undo match"
      </button>
    } else {
      <button class="link" aria-label="Decide {piece.id}" on.click={on.review(piece.id)}>
        "Decide"
      </button>
    }
  </div>
}

view PlacesCell(band: Band, places: Int) {
  live largest = max(band.pieces.map(piece => piece.places().abs()).max() else 0, 1)

  <div class="places">
    <b>{band.subject.figure(places)}</b>
    <span style.width="{places.abs() * 100 / @largest}%"></span>
  </div>
}

view Sources(entries: [Entry]) {
  <div class="sources">
    if entries.is_empty() { <small>"No row"</small> }
    for entry in entries key entry.row.id {
      <div class="source">
        <span class="row-id">{entry.row.id}</span>
        <span>
          <span class="says">
            "{entry.row.title()}: "
            <b>{finding_text(entry.row)}</b> if entry.role != :counts {
              " " <i>"({role_text(entry.row, entry.role).lower_ascii()})"</i>
            }
          </span>
          <small>{details_text(entry.row)}</small>
          <Provenance row={entry.row}/>
          if not entry.row.is_plan() { <RecordButton row={entry.row}/> }
        </span>
      </div>
    }
  </div>
}

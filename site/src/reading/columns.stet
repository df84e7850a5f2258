// Works out what each column of a pasted list holds, from its heading.
import ./words { mentions }

// A heading goes to the first of these that it fits, so "Room capacity" is a number of places and
// "Site address" is an address.
pub type Column = places | address | note | status | visit | room | name

// The best words come first, in case several headings fit.
table heading_words(column: Column) -> Str {
  :places  => "cots places capacity spaces beds occupancy cap people"
  :address => "address street addr"
  :status  => "status finding result condition"
  :visit   => "visited inspected surveyed visit"
  :note    => "notes note comments comment remarks"
  :room    => "room space"
  :name    => "name facility site shelter building school location"
}

// What a heading means if some other column has the name.
table second_meaning(heading: Str) -> Column? {
  "building" or "area" => :room
  "location"           => :address
  else                 => none
}

// Such a column is about a building, but doesn't name it.
const other_words: List<Str> = [
  "id", "type", "code", "number", "no", "contact", "manager", "surveyor", "date", "by", "on",
]

const found_words: List<Str> = ["surveyed", "actual", "usable", "verified", "counted", "measured"]

pub type Columns { pub readonly positions: Map<Column, Size> }

// Returns none unless the cells are headings, with a name and a number of places among them.
pub fn Columns.of(headings: [Text]) -> Columns? {
  var positions = Map<Column, Size>()
  for column in Column.all {
    if find_heading(headings, column, positions.values()) is some(at) { positions[column] = at }
  }

  for at, heading in headings {
    column = second_meaning(heading.lower_ascii()) else continue
    if not positions.has(column) and not positions.values().has(at) { positions[column] = at }
  }

  if positions.has(:name) and positions.has(:places) { Columns { positions } } else { none }
}

pub fn could_be_places(heading: Str) -> Bool {
  mentions(heading, heading_words(:places).words().list())
}

fn find_heading(headings: [Text], column: Column, taken: [Size]) -> Size? {
  // A survey may give the planned capacity beside the one that it found.
  if column == :places
      and headings.find_where(
        heading => could_be_places(heading) and mentions(heading, found_words)
      ) is some(at) {
    return at
  }

  for word in heading_words(column).words() {
    for at, heading in headings {
      is_other =
        column is not :places | :visit and (heading.has('#') or mentions(heading, other_words))
      if mentions(heading, [word]) and not is_other and not taken.has(at) { return at }
    }
  }

  none
}

// A column that the list doesn't have, or that the row leaves off, is blank.
pub fn Columns.cell(self, cells: [Text], column: Column) -> Text {
  at = @positions.get(column) else return ""
  cells.get(at) else ""
}

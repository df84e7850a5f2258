// Draws lists that have any number of columns of places, in any order.
import ./paste { Source, Unreadable, read_list }

// Some of these also have the words for a visit, a room or a name.
const places_headings: List<Str> = [
  "Capacity", "Cots on hand", "Plan capacity", "Surveyed capacity", "Usable cots", "Room capacity",
  "Site capacity", "Beds when visited",
]

type Drawn { heading: u8, places: u16 }

fn Drawn.title(self) -> Text { places_headings[Int(@heading) % places_headings.size] }

fn list_with(columns: [Drawn]) -> Text {
  headings = columns.map(column => column.title()).join("\t")
  "{headings}\tShelter\n{columns.map(column => "{column.places}").join("\t")}\tGrange"
}

test "a list is read unasked only if just one column could hold the places" (
  source: Source,
  first: Drawn,
  rest: List<Drawn>,
) {
  text = list_with([first] + rest)
  if rest.is_empty() {
    expect read_list(source, text).rows.sum(row => row.promised() + row.counted()) == first.places
  } else {
    expect read_list(source, text) fails Unreadable { .. }
  }
}

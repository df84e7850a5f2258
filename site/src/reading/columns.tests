// Draws lists that have any number of columns of places, in any order.
import ./paste { Source, Unreadable, places_choices, read_list }

// Some of these also have the words for a visit, a room or a name.
const places_headings: List<Str> = [
  "Capacity", "Cots on hand", "Plan capacity", "Surveyed capacity", "Usable cots", "Room capacity",
  "Site capacity", "Beds when visited",
]

type Drawn { heading: u8, places: u16 }

fn Drawn.title(self) -> Text { places_headings[Int(@heading) % places_headings.size] }

fn list_with(columns: [Drawn]) -> Text {
  headings = columns.map(column => column.title()).join("\t")
  "{headings}\tShelter\n{columns.map(column => "{column.places}").join("\t")}\tGrange"
}

test "a list is read unasked only if just one column could hold the places" (
  source: Source,
  first: Drawn,
  rest: List<Drawn>,
) {
  text = list_with([first] + rest)
  if rest.is_empty() {
    expect read_list(source, text).rows.sum(row => row.promised() + row.counted()) == first.places
  } else {
    expect read_list(source, text) fails Unreadable { .. }
  }
}

test "a row has the picked column's number, and nothing from the other columns of places" (
  source: Source,
  first: Drawn,
  rest: List<Drawn>,
  picked: u8,
) {
  columns = [first] + rest
  (text, at) = (list_with(columns), Int(picked) % columns.size)
  choices = places_choices(text)
  expect choices.size == columns.size and choices[at].starts_with(columns[at].title())
  reading = read_list(source, text, pick: choices[at])
  expect reading.headings == [columns[at].title(), "Shelter"]
  expect reading.rows.map(row => (row.title(), row.promised() + row.counted()))
    == [("Grange", Int(columns[at].places))]
}

test "headings that come again are left out, and a pick that's gone is no pick" {
  text = "Name,Capacity,Cots\nGrange,90,10\n".repeat(2)
  expect read_list(:plan, text, pick: "Cots").rows.map(row => row.promised()) == [10, 10]
  expect read_list(:plan, text, pick: "Beds") fails Unreadable { .. }
}

test "a closed road isn't a closed building" {
  text = each(
    "Name,Cots,Road status,Status\nGrange,,Closed,Pending",
    "Name,Cots,Road status\nGrange,,Closed",
  )
  expect read_list(:survey, text).rows[0].finding == :unvisited
}

test "a building isn't named after whoever surveyed it" {
  expect read_list(:survey, "Facility,Inspector name,Cots\nGrange,Jo,90").rows[0].name == "Grange"
}

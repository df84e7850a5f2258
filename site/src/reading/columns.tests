// Draws lists whose columns could be taken for each other, in any order.
import ../rules/row_ids { Source }
import ../rules/rows { Row }
import ./fixtures { one_of, today }
import ./lines { Unreadable }
import ./paste { read_list }
import ./sheet { places_choices }
import ./status_column { Picks }

// Some of these also have the words for a visit, a room or a name.
const places_headings: List<Str> = [
  "Capacity", "Cots on hand", "Plan capacity", "Surveyed capacity", "Usable cots", "Room capacity",
  "Site capacity", "Beds when visited",
]

type Drawn { heading: u8, places: u16 }

fn Drawn.title(self) -> Text { one_of(places_headings, @heading) }

fn list_with(columns: [Drawn]) -> Text {
  headings = columns.map(column => column.title()).join("\t")
  "{headings}\tShelter\n{columns.map(column => "{column.places}").join("\t")}\tGrange"
}

test "a list is read unasked only if just one column could hold the places" (
  source: Source,
  first: Drawn,
  rest: List<Drawn>,
) {
  text = list_with([first] + rest)
  if rest.is_empty() {
    expect read_list(source, text, today).rows.sum(row => row.promised() + row.counted())
      == first.places
  } else {
    expect read_list(source, text, today) fails Unreadable { .. }
  }
}

test "a row has the picked column's number, and nothing from the other columns of places" (
  source: Source,
  first: Drawn,
  rest: List<Drawn>,
  picked: u8,
) {
  columns = [first] + rest
  (text, at) = (list_with(columns), Int(picked) % columns.size)
  choices = places_choices(text)
  expect choices.size == columns.size and choices[at].starts_with(columns[at].title())
  reading = read_list(source, text, today, picks: Picks { places: choices[at] })
  expect reading.headings == [columns[at].title(), "Shelter"]
  expect reading.rows.map(row => (row.title(), row.promised() + row.counted()))
    == [("Grange", Int(columns[at].places))]
}

test "headings that come again are left out, and a pick that's gone is no pick" {
  text = "Name,Capacity,Cots\nGrange,90,10\n".repeat(2)
  expect read_list(:plan, text, today, picks: Picks { places: "Cots" }).rows
      .map(row => row.promised())
    == [10, 10]
  expect read_list(:plan, text, today, picks: Picks { places: "Beds" }) fails Unreadable { .. }
}

test "a closed road isn't a closed building" {
  text = each(
    "Name,Cots,Road status,Status\nGrange,,Closed,Pending",
    "Name,Cots,Road status\nGrange,,Closed",
  )
  expect read_list(:survey, text, today).rows[0].finding == :unvisited
}

test "a heading that lists its statuses is read as it is without them" {
  hint = each(" (open/closed/no access)", " (Open, Closed, On hold)", " (OK/no access)")
  (heading, other) = each(("Status", "Town"), ("Status", "Visit status"), ("Result", "Condition"))
  text = "Name\tCots\t{other}\t{heading}HINT\nGrange\t90\tDone\tClosed\nArmory\t70\t\tOpen"
  expect read_list(:survey, text.replace("HINT", hint), today).rows
    == read_list(:survey, text.replace("HINT", ""), today).rows
}

test "a building isn't named after whoever surveyed it" {
  expect read_list(:survey, "Facility,Inspector name,Cots\nGrange,Jo,90", today).rows[0].name
    == "Grange"
}

const lookalikes: List<Str> = [
  "Road status", "Kitchen status", "MOU status", "Generator condition", "Team name", "County name",
  "Name of inspector", "School district", "Email address", "Room size", "Floor space (sq ft)",
]

// These are used when there's nothing plainer.
const second_bests: List<Str> = [
  "Former site name",
  "Old room label",
  "Status in 2019",
  "Postal billing address",
]

type Placed { heading: u8, position: u16 }

test "a row has its own name, room, address and status, whatever columns look like those" (
  own: [Placed; 5],
  others: List<Placed>,
) {
  wanted: List<(List<Str>, Str)> = [
    (["Name", "Site name", "Name of facility"], "Grange"),
    (["Room", "Room name"], "Gym"),
    (["Address", "Street address", "Site address"], "4 Oak Rd"),
    (["Status", "Building status", "Current status", "Status (OK/road out)"], "OK"),
    (["Cots"], "90"),
  ]
  var columns = List<(u16, Str, Str)>()
  for drawn in others {
    rivals = lookalikes + second_bests
    at = Int(drawn.heading) % rivals.size

    // She'd be asked about a second best that said "Closed".
    columns.push((drawn.position, rivals[at], if at < lookalikes.size { "Closed" } else { "Shut" }))
  }

  for i, (headings, cell) in wanted {
    columns.push((own[i].position, headings[Int(own[i].heading) % headings.size], cell))
  }

  columns.sort_by(column => column.0)
  text = "{columns.map(it => it.1).join("\t")}\n{columns.map(it => it.2).join("\t")}"
  expect read_list(:survey, text, today).rows
    == [Row { id: "S2", name: "Grange", room: "Gym", address: "4 Oak Rd", finding: :counted(90) }]
}

test "a column about something else isn't used, even for want of a better one" {
  for heading in lookalikes {
    expect read_list(:survey, "{heading},Shelter,Cots\nClosed,Grange,90", today).headings
      == ["Shelter", "Cots"]
  }
}

test "notes on the visit aren't taken for the status or the name" {
  heading = each("Visit result notes", "Site visit notes")
  text = "Shelter,Cots,Notes,{heading}\nGrange,90,,Wet"
  expect read_list(:survey, text, today).rows
    == [Row { id: "S2", name: "Grange", finding: :counted(90) }]
}

test "a word such as code or no is passed over only in a hint of statuses, and a subject in any list" {
  (heading, is_used) = each(
    ("Status (no access)", true),
    ("Status (code/number)", false),
    ("Status (dry/road out)", true),
    ("Status (road)", false),
  )
  expect read_list(:survey, "Name\tCots\t{heading}\nGrange\t90\tOK", today).headings.has(heading)
    == is_used
}

import ./fixtures { today }

fn remarks(reading: Reading) -> List<Text> {
  reading.remarks.map(remark => "{remark.line}: {remark.text}")
}

test "cells from a spreadsheet are found by their headings, in any order" {
  text = "Shelter roster\nSite ID\tRoom capacity\tSite address\tContact name\tFacility\n\n7\t1,200\t1 Elm St, Ayr\tJo\t Elm High \n\t1,200\t\t\tTOTAL"
  reading = read_list(:plan, text, today)
  expect reading.rows
    == [Row { id: "P4", name: "Elm High", address: "1 Elm St, Ayr", finding: :promised(1200) }]
  expect reading.headings == ["Room capacity", "Site address", "Facility"]
  expect remarks(reading)
    == ["1: It’s above the headings, so it’s left out.", "5: It’s a total, so it’s left out."]
}

test "a survey that's pasted twice counts once, but the plan keeps what it promised" {
  text = "Name,Cots\r\nElm High,80 cots\r\n".repeat(2)
  expect read_list(:survey, text, today).rows.map(row => row.id) == ["S2"]
  expect read_list(:survey, text, today).remarks.map(remark => remark.line) == [3, 4]
  expect read_list(:plan, text, today).rows.map(row => row.id) == ["P2", "P4"]
}

test "a room with no name belongs to the campus above it, unless it's somewhere else" {
  text = "Site,Room,Address,Cots\nElm High,Gym,1 Elm St,80\n,Library,,30\n,Hall,9 Oak St,20"
  rows = read_list(:survey, text, today).rows
  expect rows.map(row => row.title())
    == ["Elm High, Gym", "Elm High, Library", "Unnamed site, Hall"]
  expect rows[1].address == "1 Elm St"
}

test "the picked count is used, and not the planned one beside it" {
  reading = read_list(
    :survey,
    "Site survey,capacity\nSite,Building,Planned capacity,Usable capacity\nElm High,Gym,300,220",
    today,
    picks: Picks { places: "Usable capacity" },
  )
  expect reading.rows == [Row { id: "S3", name: "Elm High", room: "Gym", finding: :counted(220) }]
  expect reading.remarks.map(remark => remark.line) == [1, 2]
}

test "a building isn't closed if the visit column says that nobody went" {
  text = "Site,Cots,Status,Date visited\nA,0,Closed,3/14\nB,0,Closed,No\nC,0,Closed,\nD,80,,no\nE,70,,Yes"
  reading = read_list(:survey, text, today)
  expect reading.rows.map(row => row.finding)
    == [:closed, :unvisited, :unvisited, :unvisited, :counted(70)]
  expect reading.remarks.map(remark => remark.line) == [3, 4, 5]
}

test "a total is left out whatever it's called, but a building with an address isn't" {
  text = "Name,Location,Cots,Status\nTotal Fitness,1 Elm St,80\nNorth subtotal,,80\nTotal (1 site),,80\n,Total,80"
  reading = read_list(:plan, text, today)
  expect reading.rows.map(row => row.name) == ["Total Fitness"]
  expect reading.headings == ["Name", "Location", "Cots"]
}

test "notes on a visit aren't taken for its date" {
  expect read_list(:survey, "Site,Cots,Visit notes\nGrange,closed,", today).rows[0].finding
    == :closed
}

test "a thousands comma needs quotes" {
  why = "Line 2 seems to have a comma inside a cell. Put that cell in quotes."
  expect complaint("Name,Capacity\nElm High,1,200") == why
  expect complaint("Name,Capacity,Notes\nElm High,1,200") == why
  expect read_list(:plan, "Name,Capacity\nElm High, \"1,200\"", today).rows[0].promised() == 1200
}

fn complaint(text: Str) -> Text {
  _ = read_list(:plan, text, today) catch problem { return problem.why }
  ""
}

test "a list that can't be read says what to do" {
  expect complaint(" \n") == "Paste a list here."
  expect complaint("Elm High,80").starts_with("Include the row of headings.")
  expect complaint("Name,Capacity") == "There are no rows under the headings."
  expect complaint("Name,Capacity\n\"Elm High,80")
    == "Line 2 can’t be read. Check its quotation marks."
}

test "whatever is pasted, no two rows get the same id" (source: Source, cells: List<(Text, Text)>) {
  text = "Name,Cots\n" + cells.map(((name, cots)) => "{name},{cots}").join("\n")
  rows = (read_list(source, text, today) catch _ { return }).rows
  expect Set.of(rows.map(row => row.id)).size == rows.size
}

// With so few, lines often repeat.
type Few = Int where 0 <= it < 3
type Typed = building(Few, Few) | with_long_note(Few) | total | headings | blank | empty_cells
type Ending = unix | windows | old_mac

// The claims begin once the text is split into lines, so this one begins with the text.
test "each pasted line is a row or has a remark, under its own number" (
  source: Source,
  typed: List<Typed>,
  is_tabbed: Bool,
  ending: Ending,
) {
  var lines: List<Text> = ["Name,Beds,Cots,Notes", "Grange,7,90,"]
  var rows: List<(Text, Int)> = [("{source.letter}2", 90)], remarked: List<Int> = [1]
  for kind in typed {
    (line, places): (Text, Int?) = match kind {
      :building(name, cots) => ("Hall {name},7,{cots},", cots)
      :with_long_note(cots) => ("Gym,7,{cots},\"Wet\nfloor\"", cots)
      :total => ("Total,7,90,", none)
      :headings => (lines[0], none)
      :blank => ("", none)
      :empty_cells => (", ,,", none)
    }

    number = lines.sum(earlier => if earlier.has('\n') { 2 } else { 1 }) + 1
    if places is some(cots) and (source == :plan or not lines.has(line)) {
      rows.push(("{source.letter}{number}", cots))
    } else if kind is not :blank | :empty_cells {
      remarked.push(number)
    }

    lines.push(line)
  }

  text = lines.join("\n").replace("\n", ["\n", "\r\n", "\r"][Int(ending)])
  reading = read_list(
    source,
    text.replace(",", if is_tabbed { "\t" } else { "," }),
    today,
    picks: Picks { places: "Cots" },
  )
  expect reading.rows.map(row => (row.id, row.promised() + row.counted())) == rows
  expect reading.remarks.map(remark => remark.line) == remarked
}

test "a note of two lines takes up two numbers in an old Mac's file too" {
  rows = read_list(:plan, "Name,Cots,Notes\rGym,80,\"Wet\rfloor\"\rGrange,90", today).rows
  expect rows.map(row => row.id) == ["P2", "P4"]
}

test "a building isn't taken for the headings" {
  text = "Facility,Address,Capacity,Details\nGrange,4 Oak Rd,90,\nElm School,12 Elm Street,80 cots,Band room\nArmory,9 Fort St,70,"
  expect read_list(:plan, text, today).rows.map(row => row.promised()) == [90, 80, 70]
  expect read_list(:plan, "Name,Cots,Where\nElm School,2000 cots,Elm Street", today).rows.size == 1
  expect complaint("Elm School,80 cots\nGrange,90 cots").starts_with("Include the row of headings.")
  expect read_list(:plan, "Name,Cots\nElm School,80-100 cots\nGrange,90", today).rows.size == 2
}

test "a second sheet isn't read by the first one's columns" {
  text = "Name,Plan capacity,Survey capacity\nGrange,90,40\nName,Survey capacity,Plan capacity\nArmory,30,80"
  expect read_list(:survey, text, today, picks: Picks {
    places: "Survey capacity",
  }) fails Unreadable {
    why: "Line 3 has headings for other columns. Give the whole list the same ones.",
  }
}

type Wordy { places: u16, unit: Few, detail: Few }

// Each of its cells has a word that a heading could have.
fn Wordy.cells(self) -> List<Text> {
  number = ["{@places} cots", "{@places}", "{@places} or more beds"][@unit]
  ["Elm School", number, "12 Elm Street", ["Band room", "Shelter", "No cots here"][@detail]]
}

test "every building is a row, however much it sounds like headings" (
  first: Wordy,
  rest: List<Wordy>,
) {
  buildings = [first] + rest
  top = each("", "Shelter roster,By capacity\n") + "Name,Capacity,Where,Details"
  reading = read_list(:plan, ([top] + buildings.map(it => it.cells().join(","))).join("\n"), today)
  expect reading.rows.map(row => row.promised())
    == buildings.map(it => if it.unit == 2 { 0 } else { Int(it.places) })
}

test "two sheets are read if their columns are in the same order, and otherwise refused" (
  order: [u8; 4],
  is_reworded: Bool,
) {
  headings = if is_reworded {
    ["Site", "Cots", "Beds", "Finding"]
  } else {
    ["Name", "Cots", "Beds", "Status"]
  }

  (same, cells) = ([0, 1, 2, 3], ["Armory", "30", "80", "OK"])
  moved = same.sorted_by(at => order[at])
  second = "{moved.map(at => headings[at]).join("\t")}\n{moved.map(at => cells[at]).join("\t")}"
  text = "Name\tCots\tBeds\tStatus\nGrange\t40\t90\tOK\n{second}"
  if moved == same {
    expect read_list(:survey, text, today, picks: Picks { places: "Cots" }).rows
        .map(row => row.counted())
      == [40, 30]
  } else {
    expect read_list(:survey, text, today, picks: Picks { places: "Cots" }) fails Unreadable { .. }
  }
}

test "a heading may begin with a number" {
  heading = each("2026 cots", "72-hour capacity", "40 sq ft capacity", "24 hr occupancy")
  title = each("", "Shelter roster,By capacity\n")
  expect read_list(:plan, "{title}Name,{heading},Address\nGrange,90,", today).headings
    == ["Name", heading, "Address"]
}

test "a thousands comma is caught when the last cell is blank" {
  expect complaint("Name,Capacity,Town,Notes\nElm High,1,200,Ayr,")
    == "Line 2 seems to have a comma inside a cell. Put that cell in quotes."
  expect complaint("Name,Capacity,Town\nElm High,200,Ayr,") == ""
}

test "a line that has all its cells gives its own number, or is refused for a comma" (
  order: [u8; 6],
  numbers: [u16; 3],
) {
  headings = ["Capacity", "Sq ft", "Parking", "Name", "Town", "Notes"]
  cells = numbers.map(number => Int(number).with_commas())
    + ["Grange", each("Ayr", "Ayr, LA"), each("", "Wet")]
  moved = [0, 1, 2, 3, 4, 5].sorted_by(at => order[at])
  top = moved.map(at => headings[at]).join(",")
  expect read_list(:plan, "{top}\n{moved.map(at => "\"{cells[at]}\"").join(",")}", today).rows[0]
      .promised()
    == numbers[0]

  reading = read_list(:plan, "{top}\n{moved.map(at => cells[at]).join(",")}", today) catch problem {
    expect problem.why.contains("comma") and cells.any(cell => cell.has(','))
    return
  }

  expect reading.rows[0].promised() == numbers[0]
}

test "a building with no number isn't a second sheet, whatever its other cells say" {
  text = "Name,Type,Capacity,Short of\nGrange,Hall,90,\nElm High,School,Closed,Cots"
  expect read_list(:survey, text, today).rows.map(row => row.finding) == [:counted(90), :closed]
}

// Draws surveys with visit columns, whose right answer is known from how they were made.
import time { Date }
import ../rules/rows { Finding, Row }
import ./fixtures { one_of, today }
import ./paste { Reading, read_list }
import ./status_column { Picks }

// A survey of one building, from each column's heading and cell.
fn survey(columns: [(Text, Text)], read_on: Date = today, picks: Picks = Picks {}) -> Reading {
  headings = columns.map(column => column.0).join("\t")
  read_list(
    :survey,
    "Name\t{headings}\nGrange\t{columns.map(column => column.1).join("\t")}",
    read_on,
    picks: picks,
  )
}

const yeses: List<Str> = ["Yes", "y", "X", "TRUE", "Done.", "Visited", "✓", "✔️", "1", "4/3"]

const others: List<Str> = [
  "", "-", "?", "No", "N/A", "✗", "0", "90", "2026", "May", "Cancelled", "Yes?", "Y/N", "Not done",
  "4/3?", "13/13", "2/30", "2/29/2026", "0/0", "4/3-4/5", "4/3 25:00", "10:15", "4/3/2026 10",
  "4/3 of", "of April 3", "April 20-24", "2099-04-03", "1/9/27",
]

// Whether, when and who, in the order in which they're believed.
const headings_by_kind: List<List<Str>> = [
  [
    "Visited",
    "Visited (yes/no)",
    "Site visit",
    "Inspected?",
    "Surveyed",
    "Survey completed",
    "Visited or not",
    "Visited? If not, why",
    "Visited/Not visited",
    "Did you visit?",
    "SiteVisited",
    "Seen?",
    "Seen (Y/N)",
    "Seen/Not seen",
    "Building seen",
    "Seen in person",
    "On site",
    "On-site?",
    "Onsite",
    "OnSite",
    "Were you on site?",
    "Walkthrough",
    "Walk-through done",
  ],
  [
    "Date visited",
    "Survey date",
    "Inspection date",
    "Visited on",
    "Date of survey",
    "Last visit",
    "SurveyDate",
    "Survey date mm/dd/yy",
    "Date seen",
    "Last seen",
    "Seen on",
    "Date on site",
    "Walkthrough date",
    "WalkthroughDate",
    "Date of walk-through",
  ],
  ["Visited by", "Inspected by", "Who visited?", "Visit team", "Seen by", "Walkthrough team"],
]

// These have a word such as "seen" or "verified", but are about something else.
const other_subjects: List<Str> = [
  "Generator on site",
  "Staff on site?",
  "Person on site",
  "On-site contact",
  "Shelter on site?",
  "Mold seen",
  "Rooms seen",
  "To be seen",
  "Next walkthrough",
  "Walkthrough notes",
  "Walkthrough no.",
  "Walkthrough #",
  "Date (if seen)",
  "ADA verified",
  "Date generator checked",
  "Checked by",
  "Verified (initials)",
  "Address verified",
  "Not verified",
  "To be confirmed",
]

// These say nothing of whether anyone went.
const bystanders: List<Str> = other_subjects + [
  "Visit notes", "Survey comments", "Next visit date", "Visit needed?", "Visit ID", "Date built",
  "Sq ft surveyed", "To be visited", "Rooms not visited", "Follow-up visit",
]

type Drawn { heading: u8, cell: u8, is_yes: Bool, position: u8 }

test "the first of whether and when decides, wherever it stands and whatever the rest say" (
  is_whether: Bool,
  decider: Drawn,
  rest: List<Drawn>,
  is_closed: Bool,
) {
  kind = if is_whether { 0 } else { 1 }
  outranked = headings_by_kind[kind + 1..].flat_map(headings => headings)
    + bystanders
    + ["Verified", "Date checked"]
  var columns: List<(u8, (Text, Text))> = [
    (1, ("Capacity", "90")),
    (2, ("Status", if is_closed { "Closed" } else { "OK" })),
    (3, ("Notes", "")),
  ]
  for i, drawn in [decider] + rest {
    heading = one_of(if i == 0 { headings_by_kind[kind] } else { outranked }, drawn.heading)
    cell = one_of(if drawn.is_yes { yeses } else { others }, drawn.cell)
    columns.push((drawn.position, (heading, cell)))
  }

  reading = survey(columns.sorted_by(column => column.0).map(column => column.1))
  found: Finding = if is_closed { :closed } else { :counted(90) }
  expect reading.rows[0].finding == if decider.is_yes { found } else { :unvisited }
  expect reading.remarks.count(remark => remark.line == 2) == if decider.is_yes { 0 } else { 1 }
}

fn was_visited(cell: Str, heading: Str = "Visited", read_on: Date = today) -> Bool {
  survey([("Capacity", "90"), ("{heading}", "{cell}")], read_on: read_on).rows[0].was_visited()
}

test "each such heading takes a yes or a date, and nothing else" {
  for heading in headings_by_kind[0] + headings_by_kind[1] {
    expect yeses.filter(cell => not was_visited(cell, heading)) == []
    expect others.filter(cell => was_visited(cell, heading)) == []
  }
}

test "a yes or a date with anything more to say isn't a visit" (yes: u8, word: u8, joint: u8) {
  more = one_of(["no", "not", "scheduled", "by phone", "maybe", "at", "of", "tbc", "✗"], word)
  (plain, between) = (one_of(yeses, yes), one_of([" ", " - ", ", ", "/"], joint))
  expect not was_visited("{plain}{between}{more}")
  expect not was_visited("{more}{between}{plain}")
}

const months: List<Str> = [
  "January", "February", "March", "April", "May", "June", "July", "August", "September", "October",
  "November", "December",
]

fn days_after(date: Date, days: Int) -> Date { date.plus_days(days) else panic("that's a date") }

test "a day is a visit once it has come, however it's written" (days: u16, clock: u8, wait: u16) {
  date = days_after(Date { year: 2000, month: 1, day: 1 }, days % 36_500)
  (year, month, day) = (date.year, date.month, date.day)
  (name, short_year) = (months[month - 1], Int(year % 100).zero_pad(2))
  with_year: List<Text> = [
    "{date}",
    "{year}/{month}/{day}",
    "{month}/{day}/{year}",
    "{month}-{day}-{short_year}",
    if day > 12 { "{day}.{month}.{year}" } else { "{month}.{day}.{year}" },
    "{name} {day}, {year}",
    "{day} {name} {year}",
    "{day}-{name[..3]}-{short_year}",
    "Friday, {name} {day}, {year}",
  ]
  without_year: List<Text> = [
    "{month}/{day}",
    "{day}/{month}",
    "{name} {day}",
    "{day}-{name[..3]}",
    "{name[..3]}. {day}th",
    "{day}th of {name}",
    "Tue {month}/{day}",
  ]
  times: List<Str> = [
    "", " 10:15", " 9:05:30 AM", ", 2pm", " at 12:30 p.m.", "T23:59:00.000Z", "T08:00:00-05:00",
    " 10:15 AM EST",
  ]

  for written in with_year + without_year {
    // Only a number runs straight into the "T".
    gap = if written[written.size - 1].is_digit() { "" } else { " " }
    cell = written + gap + one_of(times, clock)
    for days_since in [-1 - Int(wait), -1, 0, Int(wait)] {
      expect was_visited(cell, read_on: days_after(date, days_since))
        == (days_since >= 0 or without_year.has(written))
    }
  }
}

test "the month is first, unless it can't be" {
  expect ["1/2/2027", "8.1.2027", "13/1/2027", "31/12/26"].map(cell => was_visited(cell))
    == [true, false, false, true]
}

test "a booking closes nothing under any heading about this visit, unless a yes outranks it" {
  for heading in headings_by_kind.flat_map(it => it) + ["Visit booked", "Scheduled visit date"] {
    reading = survey([("Cots", "Closed"), (heading, "2027-01-09")])
    expect reading.rows[0].finding == :unvisited and reading.remarks.size == 1
    expect survey([("Cots", "Closed"), (heading, "2027-01-08")]).rows[0].finding == :closed
  }

  expect survey([
    ("Cots", "Closed"), ("Survey date", "2027-01-09"), ("Visited", "Yes"),
  ]).rows[0].finding == :closed
}

test "a yes overrules no status or note" {
  (places, status, note) = each(
    ("90", "Not visited", ""),
    ("90", "", "No access"),
    ("", "Closed", "Told by phone"),
    ("", "closed?", ""),
  )
  columns: List<(Text, Text)> = [("Capacity", places), ("Status", status), ("Notes", note)]
  reading = survey(columns + [("Visited", "Yes")])
  expect reading.rows[0].finding == :unvisited
  expect reading.remarks == survey(columns).remarks
}

test "a column of who went, when it stands alone, only has to name someone for a closure" {
  text = "Site,Cots,Visited by\nA,closed,Team A\nB,closed,\nC,40,Team A\nD,40,\nE,40,None"
  reading = read_list(:survey, text, today)
  expect reading.rows.map(row => row.finding)
    == [:closed, :unvisited, :counted(40), :counted(40), :unvisited]
  expect reading.remarks.map(remark => remark.line) == [3, 6]
}

test "a column that asks something else sets no number aside" {
  headings = bystanders + [
    "Survey", "Survey no.", "Visit #", "Fire inspection date", "Kitchen inspected?",
    "Reason not visited", "Room surveyed", "Visit status",
  ]
  expect headings.filter(heading => not was_visited("", heading)) == []
}

test "a heading may be the name or the status, unless another column is" {
  expect read_list(:survey, "Site surveyed,Cots,Date visited\nGrange,90,4/3", today).rows[0]
      .counted()
    == 90
  expect not survey([("Cots", "90"), ("Visit status", ""), ("Status", "OK")]).rows[0].was_visited()
  expect not was_visited("No - road out", each("Site visited", "Room visited?"))
}

test "notes on the visit are read as notes, even beside other notes" {
  text =
    "Site,Cots,Notes,Visit notes\nA,closed,,\nB,40,,None\nC,closed,,No access\nD,40,,Not visited"
  expect read_list(:survey, text, today).rows.map(row => row.finding)
    == [:closed, :counted(40), :unvisited, :unvisited]
}

test "any column of notes can deny a closure, wherever it stands" {
  headings: List<Text> = ["Notes", "Visit notes", "Comments"]
  (denier, denial) = (headings[each(0..3)], each("Not visited", "Neighbor says so"))
  var notes: List<(Text, Text)> =
    headings.map(heading => (heading, if heading == denier { "{denial}" } else { "Roof gone" }))
  if each(false, true) { notes.reverse() }
  reading = survey(notes + [("Cots", "closed")])
  expect reading.rows[0].finding == :unvisited
  expect reading.remarks.map(remark => remark.line) == [2]
  expect reading.headings.has(denier)
  expect survey(notes.filter(note => note.0 != denier) + [("Cots", "closed")]).rows[0].finding
    == :closed
}

test "a closure isn't one if the column of who went says that nobody did" {
  reading = survey([("Cots", "closed"), ("Visited by", each("None", "No", "Not visited"))])
  expect reading.rows[0].finding == :unvisited
  expect reading.remarks.map(remark => remark.text)
    == ["It’s marked as closed, but nobody went, so it’s read as not visited."]
}

test "a column of times needs a date too, and gives way to a column of days" {
  expect was_visited("4/3/2026 10:15 -0500", "Visit timestamp")
  expect not was_visited(each("", "10:15", "pm"), "Visit timestamp")
  reading = survey([("Cots", "90"), ("Time visited", "10:15"), ("Date visited", "4/3")])
  expect reading.rows[0].finding == :counted(90)
}

const opposite_headings: List<Str> = [
  "Not visited",
  "Not visited (Y/N)",
  "NotVisited",
  "No visit",
  "Unvisited",
  "Never visited",
  "Site not surveyed?",
  "Reason not visited",
  "If not visited, why?",
  "Unable to visit",
  "No access",
  "Not seen",
  "Unseen",
  "Not yet seen",
  "Not on site (Y/N)",
  "No walkthrough",
]

test "a column that asks the opposite sets aside just the rows that it marks" {
  (places, found) = each(("90", Finding.counted(90)), ("Closed", Finding.closed))
  beside: (Text, Text) = each(("Town", "Ayr"), ("Visited by", "Team A"), ("Survey date", "4/3"))
  for heading in opposite_headings {
    for cell in ["X", "Yes", "TRUE", "Road out", "No answer", "4/3", "?", "*"] {
      reading = survey([(heading, cell), ("Cots", places), beside])
      expect reading.rows[0].finding == :unvisited
      expect reading.remarks.map(remark => remark.text.contains("“{cell}”")) == [true]
    }

    for cell in ["", "-", "No", "N", "FALSE", "N/A"] {
      reading = survey([beside, ("Cots", places), (heading, cell)])
      expect reading.rows[0].finding == found
      expect reading.remarks.is_empty() and reading.headings.has(heading)
    }
  }
}

test "a no under another visit, or other rooms, sets no number aside" {
  heading = each(
    "Next visit date",
    "Visit needed?",
    "To be visited",
    "Follow-up visit",
    "Rooms not visited",
  )
  expect was_visited(each("No", "None", "TBD"), heading)
}

const denials: List<Str> = [
  "Not visited", "UNVISITED", "Wasn’t visited", "Has not been visited", "Hasn't been surveyed",
  "No site visit", "Not yet surveyed", "Visit cancelled", "Could not visit",
]

test "without a visit column, any cell can say that nobody went, and a note says so" (
  heading: u8,
  denial: u8,
  reason: u8,
) {
  (places, status) = each(("", "Closed"), ("Sold", ""), ("90", ""), ("90", "Active"))
  found: List<(Text, Text)> = [("Cots", places), ("Status", status)]
  column =
    one_of(["Notes", "Result", "Outcome", "Details", "", "Visited by", "Visit type"], heading)
  why = one_of(["", ".", " - road out", ", no time", " (flood)", "; try May"], reason)
  picks = Picks { status: :column("Status") }
  reading = survey(found + [(column, one_of(denials, denial) + why)], picks: picks)
  expect reading.rows[0].finding == :unvisited
  expect reading.remarks.map(remark => remark.line) == [1, 2]
  expect survey(found + [(column, "Team No. 2{why}")]).rows[0].was_visited()
}

test "a who column that names nobody sets a row aside, and a note says so" {
  cell = each("Nobody", "No one", "None", "Cancelled", "Postponed", "No - road out")
  for heading in headings_by_kind[2] {
    for places in ["Closed", "90"] {
      reading = survey([("Cots", places), (heading, cell)])
      expect reading.rows[0].finding == :unvisited and reading.remarks.size == 1
    }
  }
}

test "what wasn't seen of a building doesn't undo a visit to it" {
  part =
    each("Kitchen not visited", "No access to the loft", "Not visited: loft", "Loft: not visited")
  expect survey([("Cots", "90"), ("Status", "OK"), ("Notes", part)]).rows[0].counted() == 90
  expect survey([("Cots", "90"), ("Details", part)]).rows[0].counted() == 90
  expect survey([("Cots", "90"), ("Generator", "Not inspected")]).rows[0].counted() == 90
  expect survey([("Cots", "Sold"), ("Details", part), ("Visited", "Yes")]).rows[0].was_visited()
}

test "a heading that's about something else sets no closure aside" {
  cell = each("No", "")
  for heading in other_subjects {
    expect survey([("Cots", "Closed"), (heading, cell)]).rows[0].finding == :closed
  }
}

test "of two headings that ask the same question, one about a visit or a survey comes first" {
  (first, second) = each(
    ("Visited", "Seen?"),
    ("Assessment done", "On site?"),
    ("Assessment date", "Date seen"),
    ("Assessment date", "Walkthrough survey date"),
    ("Visit team", "Seen by"),
  )
  for (cell, other) in [("4/3", "No"), ("No", "4/3")] {
    var columns: List<(Text, Text)> = [(first, cell), ("Cots", "90"), (second, other)]
    if each(false, true) { columns.reverse() }
    expect survey(columns).rows[0].was_visited() == (cell != "No")
  }
}

const sign_off_headings: List<Str> = [
  "Verified",
  "Confirmed?",
  "Checked (Y/N)",
  "Confirmed/Not confirmed",
  "Date checked",
  "DateVerified",
  "Confirmed on",
  "Last verified",
  "Site verified",
  "Status checked",
  "Closure confirmed",
  "Verified on site",
  "Survey checked",
]

test "with no column for whether or when, a closure needs every sign-off, and a number needs none" (
  sign_offs: List<Drawn>,
  is_closed: Bool,
  has_who_column: Bool,
) {
  var columns: List<(u8, (Text, Text))> = [
    (1, ("Capacity", "90")),
    (2, ("Status", if is_closed { "Closed" } else { "OK" })),
    (3, if has_who_column { ("Visited by", "Team A") } else { ("Town", "Ayr") }),
  ]
  for drawn in sign_offs {
    cell = one_of(if drawn.is_yes { yeses } else { others }, drawn.cell)
    columns.push((drawn.position, (one_of(sign_off_headings, drawn.heading), cell)))
  }

  reading = survey(columns.sorted_by(column => column.0).map(column => column.1))
  is_set_aside = is_closed and sign_offs.any(drawn => not drawn.is_yes)
  found: Finding = if is_closed { :closed } else { :counted(90) }
  expect reading.rows[0].finding == if is_set_aside { :unvisited } else { found }
  expect reading.remarks.size == Int(is_set_aside)
  expect sign_offs.all(drawn => reading.headings.has(one_of(sign_off_headings, drawn.heading)))
}

test "a line that leaves off its sign-off has a blank one" {
  expect read_list(:survey, "Name,Cots,Verified\nGrange,Closed", today).rows[0].finding
    == :unvisited
}

test "a verified name, status or capacity is still that, and a sign-off is none of those" {
  text = each(
    "Confirmed shelter,Location,Verified capacity,Confirmed status\nGrange,4 Oak Rd,90,Closed",
    "Site verified,Shelter,Address,Cots,Room checked?,Status\nYes,Grange,4 Oak Rd,90,Yes,Closed",
    "Site verified,Address,Cots,Status confirmed\nGrange,4 Oak Rd,90,Closed",
  )
  expect read_list(:survey, text, today).rows
    == [Row { id: "S2", name: "Grange", address: "4 Oak Rd", finding: :closed }]
  expect survey([("Verified capacity", "90")]).rows[0].counted() == 90
}

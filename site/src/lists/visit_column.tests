// How a survey's visit column shows on the chart.
import test_tabs { BrowserTab, css, open_blank_tab, open_tab, wait }
import ../helpers { decided_sites, figures, notes_on_lists, paste_lists }

with test_tabs

const unconfirmed = "90 0 0 0 −90 0 0 0 0"
const closed = "90 −90 0 0 0 0 0 0 0"
const smaller = "90 0 0 −50 0 0 0 0 40"

// Ties the 90 places that the plan promises at Oak Grange to a survey row with these other columns.
fn tie_oak_grange(headings: Str, cells: Str, pick: Str? = none) -> BrowserTab {
  tab = open_tab("/")
  paste_lists(
    tab,
    "Name,Address,Capacity\nOak Grange,4 Oak Rd,90",
    "Name,Address,{headings}\nOak Grange,4 Oak Rd,{cells}",
    pick: pick,
  )
  tab.click(css(".match .primary"))
  tab
}

test "a closure is unconfirmed unless its cell shows a visit, and a note quotes the cell" {
  cell = each("No - road out", "Phone only", "Scheduled 4/20", "")
  tab = tie_oak_grange("Capacity,Status,Visited", ",Closed,{cell}")
  expect figures(tab) == unconfirmed
  said = if cell.is_empty() { "is blank" } else { "says “{cell}”" }
  expect notes_on_lists(tab) == [
    "Survey, line 2. It’s marked as closed, but its visit column {said}, so it’s read as not visited.",
  ]
}

test "a closure stands beside a plain yes or a date" {
  cell = each("Yes", "x", "3/14", "2026-04-03", "April 3, 2026", "4/3/2026 10:15")
  tab = tie_oak_grange("Capacity,Status,Visited", ",Closed,\"{cell}\"")
  expect figures(tab) == closed
  expect notes_on_lists(tab) == []
}

test "a number counts only if its cell shows a visit" {
  (cells, note) = each(
    (
      "90,No - ran out of time",
      "It gives 90 places, but its visit column says “No - ran out of time”",
    ),
    ("0,", "It gives 0 places, but its visit column is blank"),
  )
  tab = tie_oak_grange("Capacity,Visited", cells)
  expect figures(tab) == unconfirmed
  expect notes_on_lists(tab) == ["Survey, line 2. {note}, so it’s read as not visited."]
}

test "a number counts beside a yes, or beside who went" {
  (headings, cells) =
    each(("Capacity,Visited", "40,Y"), ("Capacity,Status,Visited by", "40,OK,Team A"))
  expect figures(tie_oak_grange(headings, cells)) == smaller
}

test "whether comes before when, and when before who" {
  (headings, cells) = each(
    ("Survey date", "Not visited"),
    ("Date visited", "Cancelled"),
    ("Visited by,Visited", "Team A,No"),
    ("Date visited,Visited", "4/3,No"),
  )
  expect figures(tie_oak_grange("Capacity,Status,{headings}", ",Closed,{cells}")) == unconfirmed
}

test "an X under “Not visited” isn't a visit" {
  heading = each("Not visited", "Not visited (Y/N)")
  cells = each(",Closed,X", "40,OK,X")
  expect figures(tie_oak_grange("Capacity,Status,{heading}", cells)) == unconfirmed
}

test "a visit column is found when it's put as a question, or has no spaces" {
  heading = each("Did you visit?", "DateVisited")
  expect figures(tie_oak_grange("Capacity,Status,{heading}", "40,OK,")) == unconfirmed
}

test "a column about the next visit says nothing of this one" {
  (headings, cells, expected) = each(
    ("Capacity,To be visited,Date visited", "Closed,Y,", unconfirmed),
    ("Capacity,Next visit", "40,TBD", smaller),
  )
  expect figures(tie_oak_grange(headings, cells)) == expected
}

test "a building is unconfirmed when its line says outright that nobody went" {
  (heading, cells) = each(
    ("Visited by", ",Closed,Nobody"),
    ("Visited by", ",Closed,Cancelled"),
    ("Result", ",Closed,Not visited"),
    ("Notes", ",Closed,Has not been visited"),
    ("Notes", "90,Active,Not visited - copied from the plan"),
  )
  pick: Str? = if heading == "Result" { "Status" } else { none }
  expect figures(tie_oak_grange("Capacity,Status,{heading}", cells, pick: pick)) == unconfirmed
}

test "a number that a who column sets aside has a note" {
  expect notes_on_lists(tie_oak_grange("Capacity,Visited by", "40,None")).size == 1
}

const only_oak_counted = "290 0 0 −50 −200 0 0 0 40"
const only_elm_closed = "290 −200 0 0 −90 0 0 0 0"
const both_believed = "290 −200 0 −50 0 0 0 0 40"

// The survey has Elm School as closed, and 40 of Oak Hall's 90 places, beside one more column.
fn tie_elm_and_oak(tab: BrowserTab, heading: Str, elm: Str, oak: Str) {
  paste_lists(
    tab,
    "Name,Address,Capacity\nElm School,12 Elm St,200\nOak Hall,5 Oak Ave,90",
    "Name,Address,Capacity,Status,{heading}\nElm School,12 Elm St,,Closed,{elm}\nOak Hall,5 Oak Ave,40,Open,{oak}",
  )
  for _ in 0..2 { tab.click("Tie to one site") }
}

fn note_on_elm(said: Str) -> Text {
  "Survey, line 2. It’s marked as closed, but its visit column {said}, so it’s read as not visited."
}

test "a visit that's only booked is no visit, and a note gives its date" {
  (elm, oak, expected, notes): (Str, Str, Str, List<Text>) = each(
    ("2099-04-03", "2026-04-03", only_oak_counted, [note_on_elm("says “2099-04-03”")]),
    (
      "2026-04-03",
      "4/3/2099",
      only_elm_closed,
      [
        "Survey, line 3. It gives 40 places, but its visit column says “4/3/2099”, so it’s read as not visited.",
      ],
    ),
    ("12/31", "12/31", both_believed, []),
  )
  tab = open_tab("/")
  tie_elm_and_oak(tab, "Survey date", elm, oak)
  expect figures(tab) == expected
  expect notes_on_lists(tab) == notes
}

// A test's clock starts at 09:00 UTC on March 1, 2027.
test "today is the planner's own date, whatever the time of day" {
  (zone, hours_later, today, tomorrow) = each(
    ("UTC", 0, "3/1/2027", "3/2/2027"),
    ("Pacific/Honolulu", 0, "2/28/2027", "3/1/2027"),
    ("Asia/Tokyo", 7, "3/2/2027", "3/3/2027"),
  )
  tab = open_blank_tab()
  tab.set_time_zone(zone)
  tab.visit("/")
  wait(1h * hours_later)
  tie_elm_and_oak(tab, "Survey date", tomorrow, "{today} 11:59 pm")
  expect figures(tab) == only_oak_counted
}

test "a booking's day passes and moves nothing, until she next uses the lists" {
  first = open_tab("/")
  tie_elm_and_oak(first, "Survey date", "2027-03-02", "2027-03-01 11:59 pm")
  wait(24h * 7)
  tab = open_tab("/")
  expect [figures(first), figures(tab)] == [only_oak_counted; 2]
  expect decided_sites(tab) == ["Oak Hall", "Elm School"]
  expect notes_on_lists(tab) == [
    "Survey, line 2. It’s charted as it was saved, but would now be read as “Closed”. Edit the lists to read it again.",
  ]

  tab.click("Edit the lists")
  expect tab.has_text(css(".consequence"), "This keeps 1 of the 2 decisions")
  for button in ["Use these lists", "This match", "Tie to one site"] { tab.click(button) }
  expect [figures(first), figures(tab)] == [both_believed; 2]
  expect notes_on_lists(first) + notes_on_lists(tab) == []
}

test "lists that are typed before midnight and used after it are read by the new day" {
  tab = open_tab("/")
  tie_elm_and_oak(tab, "Survey date", "2027-03-02", "2027-03-01")
  wait(14h + 55m)
  tab.click("Edit the lists")
  expect tab.has_text(css(".consequence"), "This keeps 2 of the 2 decisions")
  wait(10m)
  expect tab.has_text(css(".consequence"), "This keeps 1 of the 2 decisions")
  for button in ["Use these lists", "Tie to one site"] { tab.click(button) }
  expect figures(tab) == both_believed
}

test "whether a building was seen is whether it was visited" {
  (heading, elm, oak, expected) = each(
    ("Seen?", "No", "Yes", only_oak_counted),
    ("Seen?", "Yes", "No", only_elm_closed),
    ("On site?", "No", "Yes", only_oak_counted),
    ("On site?", "Yes", "No", only_elm_closed),
    ("Walkthrough date", "", "2026-04-03", only_oak_counted),
  )
  tab = open_tab("/")
  tie_elm_and_oak(tab, heading, elm, oak)
  expect figures(tab) == expected
}

test "a closure that isn't signed off is unconfirmed, but a number stands" {
  (heading, cell, said) = each(
    ("Verified", "No", "says “No”"),
    ("Confirmed", "No", "says “No”"),
    ("Date checked", "", "is blank"),
  )
  tab = open_tab("/")
  tie_elm_and_oak(tab, heading, cell, cell)
  expect figures(tab) == only_oak_counted
  expect notes_on_lists(tab) == [note_on_elm(said)]
}

test "a closure stands if it's signed off, or if the column is about something else" {
  (heading, elm, oak) = each(
    ("Verified", "Yes", ""),
    ("Confirmed", "Yes", ""),
    ("Date checked", "2026-04-03", ""),
    ("Generator on site", "No", "No"),
    ("ADA verified", "No", "No"),
  )
  tab = open_tab("/")
  tie_elm_and_oak(tab, heading, elm, oak)
  expect figures(tab) == both_believed
  expect notes_on_lists(tab) == []
}

test "a closure that two cells deny has one note, on its missed visit or its hearsay" {
  tab = open_tab("/")
  paste_lists(
    tab,
    "Name,Address,Capacity\nElm School,12 Elm St,200\nOak Hall,5 Oak Ave,90",
    "Name,Address,Capacity,Status,Verified,Not visited,Notes\nElm School,12 Elm St,,Closed,No,X,\nOak Hall,5 Oak Ave,,Closed,No,,Reported by the owner",
  )
  for _ in 0..2 { tab.click("Tie to one site") }
  expect figures(tab) == "290 0 0 0 −290 0 0 0 0"
  expect notes_on_lists(tab) == [
    "Survey, line 2. It has “X” in a column for missed visits, so it’s read as not visited.",
    "Survey, line 3. It says “Closed”, but suggests that nobody saw that, so it’s read as not visited.",
  ]
}

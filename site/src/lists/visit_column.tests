// How a survey's visit column shows on the chart.
import test_tabs { BrowserTab, css, open_tab }
import ../helpers { figures, notes_on_lists, paste_lists }

with test_tabs

const unconfirmed = "90 0 0 0 −90 0 0 0 0"
const closed = "90 −90 0 0 0 0 0 0 0"
const smaller = "90 0 0 −50 0 0 0 0 40"

// Ties the 90 places that the plan promises at Oak Grange to a survey row with these other columns.
fn tie_oak_grange(headings: Str, cells: Str) -> BrowserTab {
  tab = open_tab("/")
  paste_lists(
    tab,
    "Name,Address,Capacity\nOak Grange,4 Oak Rd,90",
    "Name,Address,{headings}\nOak Grange,4 Oak Rd,{cells}",
  )
  tab.click(css(".match .primary"))
  tab
}

test "a closure is unconfirmed unless its cell shows a visit, and a note quotes the cell" {
  cell = each("No - road out", "Phone only", "Scheduled 4/20", "")
  tab = tie_oak_grange("Capacity,Status,Visited", ",Closed,{cell}")
  expect figures(tab) == unconfirmed
  said = if cell.is_empty() { "is blank" } else { "says “{cell}”" }
  expect notes_on_lists(tab) == [
    "Survey, line 2. It’s marked as closed, but its visit column {said}, so it’s read as not visited.",
  ]
}

test "a closure stands beside a plain yes or a date" {
  cell = each("Yes", "x", "3/14", "2026-04-03", "April 3, 2026", "4/3/2026 10:15")
  tab = tie_oak_grange("Capacity,Status,Visited", ",Closed,\"{cell}\"")
  expect figures(tab) == closed
  expect notes_on_lists(tab) == []
}

test "a number counts only if its cell shows a visit" {
  (cells, note) = each(
    (
      "90,No - ran out of time",
      "It gives 90 places, but its visit column says “No - ran out of time”",
    ),
    ("0,", "It gives 0 places, but its visit column is blank"),
  )
  tab = tie_oak_grange("Capacity,Visited", cells)
  expect figures(tab) == unconfirmed
  expect notes_on_lists(tab) == ["Survey, line 2. {note}, so it’s read as not visited."]
}

test "a number counts beside a yes, or beside who went" {
  (headings, cells) =
    each(("Capacity,Visited", "40,Y"), ("Capacity,Status,Visited by", "40,OK,Team A"))
  expect figures(tie_oak_grange(headings, cells)) == smaller
}

test "whether comes before when, and when before who" {
  (headings, cells) = each(
    ("Survey date", "Not visited"),
    ("Date visited", "Cancelled"),
    ("Visited by,Visited", "Team A,No"),
    ("Date visited,Visited", "4/3,No"),
  )
  expect figures(tie_oak_grange("Capacity,Status,{headings}", ",Closed,{cells}")) == unconfirmed
}

test "an X under “Not visited” isn't a visit" {
  heading = each("Not visited", "Not visited (Y/N)")
  cells = each(",Closed,X", "40,OK,X")
  expect figures(tie_oak_grange("Capacity,Status,{heading}", cells)) == unconfirmed
}

test "a visit column is found when it's put as a question, or has no spaces" {
  heading = each("Did you visit?", "DateVisited")
  expect figures(tie_oak_grange("Capacity,Status,{heading}", "40,OK,")) == unconfirmed
}

test "a column about the next visit says nothing of this one" {
  (headings, cells, expected) = each(
    ("Capacity,To be visited,Date visited", "Closed,Y,", unconfirmed),
    ("Capacity,Next visit", "40,TBD", smaller),
  )
  expect figures(tie_oak_grange(headings, cells)) == expected
}

test "a building is unconfirmed when its line says outright that nobody went" {
  (heading, cells) = each(
    ("Visited by", ",Closed,Nobody"),
    ("Visited by", ",Closed,Cancelled"),
    ("Result", ",Closed,Not visited"),
    ("Notes", ",Closed,Has not been visited"),
    ("Notes", "90,Active,Not visited - copied from the plan"),
  )
  expect figures(tie_oak_grange("Capacity,Status,{heading}", cells)) == unconfirmed
}

test "a number that a who column sets aside has a note" {
  expect notes_on_lists(tie_oak_grange("Capacity,Visited by", "40,None")).size == 1
}

// The surveyors go back to a site that has been decided, and the survey gains a line.
import test_tabs { BrowserTab, css, open_tab }
import ../helpers { add_row, figures, paste_lists, replace_survey, save_record }

with test_tabs

const plan =
  "Name,Room,Address,Capacity\nElm High,Gym,12 Elm St,400\nElm High,Cafeteria,12 Elm St,200"

const survey = "Name,Room,Address,Capacity,Status\nElm High,Gym,12 Elm St,400,Open"

const both_counted = "600 0 0 −50 0 0 0 0 550"

type Way = combine | undo_and_tie

fn add_line(tab: BrowserTab, line: Str) {
  tab.click("Edit the lists")
  replace_survey(tab, "{tab.value("The site survey")}\n{line}")
  tab.click("Use these lists")
}

fn open_with(line: Str) -> BrowserTab {
  tab = open_tab("/")
  paste_lists(tab, plan, survey)
  tab.click("Tie to one site")
  expect figures(tab) == "600 0 0 0 −200 0 0 0 400"
  add_line(tab, line)
  tab
}

fn join(tab: BrowserTab, way: Way, id: Str = "S3") {
  if way == :combine { return tab.click("Reopen it and combine") }
  for button in ["Decided (1)", "Undo Elm High", "This match"] { tab.click(button) }
  add_row(tab, id)
}

test "a room isn't unconfirmed once the surveyors have gone back and counted it" {
  tab = open_with("Elm High,Cafeteria,12 Elm St,150,Open")
  join(tab, each(Way.all))
  tab.click("Tie to one site")
  expect figures(tab) == both_counted
  expect tab.is_visible("Every row is decided") and tab.texts(css(".finished li")) == []
}

fn record_150(tab: BrowserTab) {
  tab.click("Record a finding on S3")
  save_record(tab, "150")
}

test "nor is it once she has added its line and recorded a count, before or after combining" {
  tab = open_with("Elm High,Cafeteria,12 Elm St,,Not visited")
  is_recorded_first = each(true, false)
  if is_recorded_first { record_150(tab) }
  join(tab, :combine)
  if not is_recorded_first { record_150(tab) }
  tab.click("Tie to one site")
  expect figures(tab) == both_counted
}

test "a gym that's counted again counts once, and the cafeteria stays marked" {
  tab = open_with("Elm High,Gym,12 Elm St,380,Open")
  join(tab, each(Way.all))
  expect tab.value("How P3 counts") == "unseen"
  tab.click("Tie to one site")
  expect figures(tab) == "600 0 0 −20 −200 0 0 0 380"
}

fn marks(tab: BrowserTab) -> List<Text> {
  ["P2", "P3", "P4", "S2", "S3"].map(id => tab.value("How {id} counts"))
}

test "either way, a new line is marked as if it had always been there, and her other marks stay" {
  set_time_limit(120s)
  three_rooms = "{plan}\nElm High,Library,12 Elm St,70"
  room = each("Gym", "Cafeteria", "Stage")
  line = "Elm High,{room},12 Elm St,{each("150,Open", ",Closed", ",Not visited")}"
  afresh = open_tab("/", browser: "another")
  paste_lists(afresh, three_rooms, "{survey}\n{line}")

  // The Cafeteria's mark is a guess, and the other two are hers.
  var expected = marks(afresh)
  if room != "Gym" { expected[0] = "unseen" }
  expected[2] = "repeat"
  tab = open_tab("/")
  paste_lists(tab, three_rooms, survey)
  tab.type("How P2 counts", "Not visited")
  tab.type("How P4 counts", "Double count")
  tab.click("Tie to one site")
  add_line(tab, line)
  join(tab, each(Way.all))
  expect marks(tab) == expected
}

test "she can set the mark again, and it stays when another room joins" {
  tab = open_with("Elm High,Cafeteria,12 Elm St,150,Open")
  join(tab, :combine)
  tab.type("How P3 counts", "Not visited")
  tab.click("Tie to one site")
  add_line(tab, "Elm High,Library,12 Elm St,30,Open")
  join(tab, each(Way.all), id: "S4")
  tab.click("Tie to one site")
  expect figures(tab) == "600 0 0 0 −200 +180 0 0 580"
}

test "a mark on the desk goes when its room's survey row comes from a reopened site" {
  tab = open_tab("/")
  paste_lists(tab, plan, "{survey}\nElm High,Cafeteria,12 Elm St,150,Open")
  for button in ["Take P3 out", "Tie to one site"] { tab.click(button) }
  add_line(tab, "Elm High,Library,12 Elm St,30,Open")
  tab.type("How P3 counts", "Not visited")
  join(tab, :combine)
  expect tab.value("How P3 counts") == "counts"
}

// A campus's total mustn't count on top of its rooms.
import test_tabs { BrowserTab, css, open_tab }
import ../helpers { figures, notes_on_lists, paste_lists }

with test_tabs

const plan = "Name,Address,Capacity\nElm High,12 Elm St,600"
const counted_once = "600 0 0 −180 0 0 0 0 420"

fn rooms_and(last_line: Str) -> Text {
  "Name,Room,Address,Capacity\nElm High,Gym,12 Elm St,300\nElm High,Cafeteria,12 Elm St,120\n{last_line}"
}

fn open_elm_high(last_line: Str) -> BrowserTab {
  tab = open_tab("/")
  paste_lists(tab, plan, rooms_and(last_line))
  tab
}

test "a room with a word for a total is left out of either list, with a note" {
  line = each(
    "Elm High,Total places,12 Elm St,420",
    "Elm High,Shelter total,12 Elm St,420",
    "Elm High,Total (2 rooms),12 Elm St,420",
    ",Elm High total,,420",
  )
  tab = open_elm_high(line)
  tab.click("Tie to one site")
  expect figures(tab) == counted_once
  expect notes_on_lists(tab).map(note => note.cut('.').0) == ["Survey, line 4"]
  tab.click("Edit the lists")
  tab.type("The county plan", rooms_and(line))
  tab.click("Use these lists")
  expect figures(tab) == "420 0 0 0 0 0 0 0 420"
}

test "a row that's the sum of the others needs a look, and counts until she marks it" {
  tab = open_elm_high("Elm High,{each("Combined", "Both rooms")},12 Elm St,420")
  expect tab.texts(css(".match .badge")) == ["Needs a look"]
  expect tab.texts(css(".reasons li")).last()?.starts_with("S4 (Elm High, ") == true
  tab.click("To do (1)")
  expect not tab.is_visible("Accept the 1 clear")
  tab.click("This match")
  (mark, expected) = each(("Counts", "600 0 0 0 0 +240 0 0 840"), ("Surveyed twice", counted_once))
  expect tab.value("How S4 counts") == "counts"
  tab.type("How S4 counts", mark)
  tab.click("Tie to one site")
  expect figures(tab) == expected
}

test "a third room that isn't the sum of the others is a clear match" {
  tab = open_elm_high("Elm High,Library,12 Elm St,80")
  for button in ["To do (1)", "Accept the 1 clear"] { tab.click(button) }
  expect figures(tab) == "600 0 0 −100 0 0 0 0 500"
}

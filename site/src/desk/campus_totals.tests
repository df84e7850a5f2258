// A campus's total mustn't count on top of its rooms.
import test_tabs { BrowserTab, css, open_tab }
import ../helpers { figures, notes_on_lists, open_saved_work, paste_lists }

with test_tabs

const plan = "Name,Address,Capacity\nElm High,12 Elm St,600"
const counted_once = "600 0 0 −180 0 0 0 0 420"

fn rooms_and(last_line: Str) -> Text {
  "Name,Room,Address,Capacity\nElm High,Gym,12 Elm St,300\nElm High,Cafeteria,12 Elm St,120\n{last_line}"
}

fn open_rooms_and(last_line: Str) -> BrowserTab {
  tab = open_tab("/")
  paste_lists(tab, plan, rooms_and(last_line))
  tab
}

test "a room with a word for a total is left out of either list, with a note" {
  line = each(
    "Elm High,Total places,12 Elm St,420",
    "Elm High,Shelter total,12 Elm St,420",
    "Elm High,Total (2 rooms),12 Elm St,420",
    ",Elm High total,,420",
  )
  tab = open_rooms_and(line)
  tab.click("Tie to one site")
  expect figures(tab) == counted_once
  expect notes_on_lists(tab).map(note => note.cut('.').0) == ["Survey, line 4"]
  tab.click("Edit the lists")
  tab.type("The county plan", rooms_and(line))
  tab.click("Use these lists")
  expect figures(tab) == "420 0 0 0 0 0 0 0 420"
}

test "a row that's the sum of the others needs a look, and counts until she marks it" {
  tab = open_rooms_and("Elm High,{each("Combined", "Both rooms")},12 Elm St,420")
  expect tab.texts(css(".match .badge")) == ["Needs a look"]
  expect tab.texts(css(".reasons li")).last()?.starts_with("S4 (Elm High, ") == true
  tab.click("To do (1)")
  expect not tab.is_visible("Accept the 1 clear")
  tab.click("This match")
  (mark, expected) = each(("Counts", "600 0 0 0 0 +240 0 0 840"), ("Surveyed twice", counted_once))
  expect tab.value("How S4 counts") == "counts"
  tab.type("How S4 counts", mark)
  tab.click("Tie to one site")
  expect figures(tab) == expected
}

test "a third room that isn't the sum of the others is a clear match" {
  tab = open_rooms_and("Elm High,Library,12 Elm St,80")
  for button in ["To do (1)", "Accept the 1 clear"] { tab.click(button) }
  expect figures(tab) == "600 0 0 −100 0 0 0 0 500"
}

// The page wrote this when it took "Total places" for a room.
const earlier_work = `{"lists":{"county":"","plan":"Name,Address,Capacity\nElm High,12 Elm St,600","survey":"Name,Room,Address,Capacity\nElm High,Gym,12 Elm St,300\nElm High,Cafeteria,12 Elm St,120\nElm High,Total places,12 Elm St,420","meanings":{}},"ledger":{"entries":[{"row":{"id":"P2","name":"Elm High","room":"","address":"12 Elm St","note":"","finding":{"promised":600}},"role":"counts","site":9},{"row":{"id":"S2","name":"Elm High","room":"Gym","address":"12 Elm St","note":"","finding":{"counted":300}},"role":"counts","site":9},{"row":{"id":"S3","name":"Elm High","room":"Cafeteria","address":"12 Elm St","note":"","finding":{"counted":120}},"role":"counts","site":9},{"row":{"id":"S4","name":"Elm High","room":"Total places","address":"12 Elm St","note":"","finding":{"counted":420}},"role":"counts","site":9}],"next_site":10},"rounding":"exact"}`

test "earlier work still counts its total, and no note says that it's left out already" {
  tab = open_saved_work(earlier_work)
  expect figures(tab) == "600 0 0 0 0 +240 0 0 840"
  expect notes_on_lists(tab) == [
    "Survey, line 4. It’s charted as it was saved, but would now be left out. Edit the lists to read it again.",
  ]
  for button in ["Edit the lists", "Use these lists", "Tie to one site"] { tab.click(button) }
  expect figures(tab) == counted_once
}

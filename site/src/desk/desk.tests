import test_tabs { BrowserTab, css, open_tab }
import ../helpers {
  bring_up, figures, opening_figures, paste_lists, preview, add_row, rows_on_desk,
}

with test_tabs

test "a campus is offered with its reasons, and confirming it moves the chart as previewed" {
  tab = open_tab("/")
  expect rows_on_desk(tab) == "P2 P9 S2 S3"
  expect tab.texts(css(".rows .finding")) == ["900", "750", "410", "190"]
  expect tab.count(css(".spotlit")) == 4
  expect tab.texts(css(".reasons li")) == [
    "P2 and S2 have the same name and address.",
    "P2 and S3 have the same name and address.",
    "P2 and P9 have the same address under different names, so one name may be old.",
    "P9 looks like a second listing of P2, so the plan may count it twice.",
  ]

  expect preview(tab) == ["Double counts −750", "Smaller rooms −300"]
  tab.click("Tie to one site")
  expect figures(tab) == "7,370 −850 −990 −490 −320 +90 +340 −940 4,210"
}

test "a double click confirms just one match" {
  tab = open_tab("/")
  tab.double_click("Tie to one site")
  expect tab.is_visible("1 of 12")
}

test "Enter works through the queue" {
  tab = open_tab("/")
  tab.focus("Tie to one site")
  for _ in 0..2 { tab.press("enter") }
  expect tab.is_visible("1 of 11")
}

test "a skipped match stays undecided, and the work goes on from the next" {
  tab = open_tab("/")
  tab.click("Skip for now")
  expect figures(tab) == opening_figures
  expect preview(tab) == ["Smaller rooms −80", "Unconfirmed −250"]
  tab.click("Tie to one site")
  expect rows_on_desk(tab) == "P12 P16 S5"
  for _ in 0..11 { tab.click("Skip for now") }
  expect rows_on_desk(tab) == "P2 P9 S2 S3"
}

test "a row that's taken out stays undecided, and comes up next" {
  tab = open_tab("/")
  tab.click("Take P9 out")
  expect preview(tab) == ["Smaller rooms −300"] and figures(tab) == opening_figures
  tab.click("Tie to one site")
  expect figures(tab) == "7,370 −850 −240 −490 −320 +90 +340 −1,690 4,210"
  expect rows_on_desk(tab) == "P9"
  expect preview(tab) == ["Unconfirmed −750"]
}

test "any undecided row can be tied to the site, but no decided one" {
  tab = open_tab("/")
  add_row(tab, "library dunmore")
  expect rows_on_desk(tab) == "P2 P9 S2 S3 S15"
  expect tab.is_visible("Doubtful")
  expect preview(tab) == ["Double counts −750", "Smaller rooms −240"]
  add_row(tab, each("library", "armory"))
  expect rows_on_desk(tab) == "P2 P9 S2 S3 S15"
  tab.click("Discard changes")
  expect rows_on_desk(tab) == "P2 P9 S2 S3"
}

test "the planner can say which of two listings is the double count, but not that both are" {
  tab = open_tab("/")
  tab.type("How P2 counts", "Double count")
  expect tab.is_disabled("Tie to one site")
  expect tab.is_visible("A repeat needs another row from the same list that counts.")
  tab.type("How P9 counts", "Counts")
  tab.click("Tie to one site")
  expect figures(tab) == "7,370 −850 −1,140 −340 −320 +90 +340 −940 4,210"
}

test "a role that's set by hand outlasts a change of rows" {
  tab = open_tab("/")
  tab.type("How P9 counts", "Not visited")
  tab.click("Take S3 out")
  expect preview(tab) == ["Smaller rooms −490", "Unconfirmed −750"]
}

test "two tabs can't tie the same room to two sites" {
  (first, second) = (open_tab("/"), open_tab("/"))
  first.click("Skip for now")
  add_row(first, "bleachers")
  expect rows_on_desk(first) == "P3 P4 S2 S11"
  second.click("Tie to one site")
  expect rows_on_desk(first) == "P3 P4 S11"
  first.click("Tie to one site")
  second.reload()
  expect figures(second) == "7,370 −850 −990 −570 −570 +90 +340 −610 4,210"
  expect figures(first) == figures(second)
}

test "a match that's half arranged isn't dropped for another without asking" {
  tab = open_tab("/")
  tab.click("Take P9 out")
  bring_up(tab, "VFW Post 4417")
  (answer, rows) = each(("Cancel", "P2 S2 S3"), ("Discard them", "P13 S6"))
  tab.click(answer)
  expect rows_on_desk(tab) == rows
}

// Elm High's gym is gone, and nobody saw its cafeteria. Oak Hall is there to be a clear match.
fn open_half_closed_campus() -> BrowserTab {
  tab = open_tab("/")
  paste_lists(
    tab,
    "Name,Room,Address,Capacity\nElm High,Gym,12 Elm St,400\nElm High,Cafeteria,12 Elm St,200\nOak Hall,,5 Oak Ave,90",
    "Name,Room,Address,Capacity,Status\nElm High,Gym,12 Elm St,,Demolished\nElm High,Cafeteria,12 Elm St,,Not visited\nOak Hall,,5 Oak Ave,90,Open",
  )
  tab
}

const hidden_closure = "S2 (Elm High, Gym) was found closed, but S3 wasn’t visited. So S2 won’t be charted as a closure unless it’s a site of its own."

test "a closed room beside an unvisited one needs a look, and isn't accepted with the rest" {
  tab = open_half_closed_campus()
  expect tab.texts(css(".match .badge")) == ["Needs a look"]
  expect tab.texts(css(".reasons li")).last() == hidden_closure
  for button in ["To do (2)", "Accept the 1 clear"] { tab.click(button) }
  expect figures(tab) == "690 0 0 0 0 0 0 −600 90"
  for button in ["Review Elm High", "Tie to one site"] { tab.click(button) }
  expect figures(tab) == "690 0 0 0 −600 0 0 0 90"
}

test "as a site of its own, the closed room is a closure" {
  tab = open_half_closed_campus()
  for button in ["Take P3 out", "Take S3 out"] { tab.click(button) }
  for _ in 0..3 { tab.click("Tie to one site") }
  expect figures(tab) == "690 −400 0 0 −200 0 0 0 90"
}

test "the warning about a closed room follows the planner's own marks" {
  tab = open_half_closed_campus()
  tab.type("How S3 counts", "Surveyed twice")
  expect preview(tab) == ["Closures −600"]
  expect not tab.texts(css(".reasons li")).has(hidden_closure)
  tab.type("How S3 counts", "Counts")
  expect tab.texts(css(".reasons li")).has(hidden_closure)
}

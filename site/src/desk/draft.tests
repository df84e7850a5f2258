import test_tabs { css, open_tab }
import ../helpers {
  decided_sites, figures, opening_figures, paste_lists, preview, bring_up, rows_on_desk,
}

with test_tabs

test "the latest decision can be undone at once" {
  tab = open_tab("/")
  tab.click("Tie to one site")
  tab.click("Undo Port Ellis High School")
  expect figures(tab) == opening_figures and rows_on_desk(tab) == "P2 P9 S2 S3"
  expect not tab.is_visible("Undo Port Ellis High School")
}

test "undoing an early match leaves the others alone, even on a double click" {
  tab = open_tab("/")
  tab.click("Tie to one site")
  before = decided_sites(tab)
  tab.double_click("Undo National Guard Armory")
  expect figures(tab) == "7,370 −350 −990 −490 −320 +90 +340 −1,440 4,210"
  tab.reload()
  expect before.size == 9
  expect decided_sites(tab) == before.filter(name => name != "National Guard Armory")
}

test "an undone match comes back as the planner had arranged it" {
  tab = open_tab("/")
  tab.click("Take S3 out")
  tab.type("How P9 counts", "Not visited")
  tab.click("Tie to one site")
  tab.click("Undo Port Ellis High School")
  expect rows_on_desk(tab) == "P2 P9 S2"
  expect preview(tab) == ["Smaller rooms −490", "Unconfirmed −750"]
}

test "an undo doesn't disturb a match that's half arranged" {
  tab = open_tab("/")
  tab.click("Take P9 out")
  tab.click("Decided (8)")
  tab.click("Undo Whitcomb Elementary")
  tab.click("This match")
  expect rows_on_desk(tab) == "P2 S2 S3"
}

test "accepting the clear matches leaves the hard ones, and hearsay isn't a closure" {
  tab = open_tab("/")
  tab.click("To do (13)")
  expect tab.texts(css(".sites small"))[0] == "4 rows · 1,650 promised · 600 surveyed"
  expect tab.is_visible("2 rows · 110 promised · no visit")
  tab.click("Accept the 4 clear")
  expect tab.is_visible("To do (9)")
  expect figures(tab) == "7,370 −970 −240 −190 −530 +90 +340 −1,660 4,210"
}

test "a clear match that's being rearranged isn't accepted with the rest" {
  tab = open_tab("/")
  bring_up(tab, "VFW Post 4417")
  tab.click("Take S6 out")
  tab.click("To do (13)")
  tab.click("Accept the 3 clear")
  tab.click("This match")
  expect rows_on_desk(tab) == "P13"
}

test "a gym that two teams measured counts once" {
  tab = open_tab("/")
  note = css(".tone-surveyed .note")
  expect tab.texts(note) == ["Counted in 18 rooms. Includes 275 that may be repeats."]
  bring_up(tab, "Dunmore Middle School")
  tab.click("Tie to one site")
  expect figures(tab) == "7,370 −850 −240 −260 −320 +90 +340 −2,195 3,935"
  expect tab.texts(note) == ["Counted in 17 rooms. Leaves out 275 places surveyed twice."]
}

test "a room that was left out of its site is pointed back to it" {
  tab = open_tab("/")
  bring_up(tab, "Dunmore Middle School")
  tab.click("Take S25 out")
  expect tab.count(css(".lookalike")) == 0
  tab.click("Tie to one site")
  expect tab.texts(css(".lookalike p")) == [
    "This may belong to Dunmore Middle School, which is already decided. S25 and P5 have the same name and address.",
  ]
  tab.click("Reopen it and combine")
  expect rows_on_desk(tab) == "P5 S9 S10 S25"
  tab.click("Tie to one site")
  expect figures(tab) == "7,370 −850 −240 −260 −320 +90 +340 −2,195 3,935"
}

test "a building that she marked as not visited stays so, through the list and a reopening" {
  tab = open_tab("/")
  tab.type("How P9 counts", "Not visited")
  tab.click("Take S3 out")
  bring_up(tab, "Port Ellis High School")
  tab.click("Tie to one site")
  tab.click("Reopen it and combine")
  expect preview(tab) == ["Smaller rooms −300", "Unconfirmed −750"]
}

test "a room that she marked as surveyed twice stays so through a reopening" {
  tab = open_tab("/")
  paste_lists(
    tab,
    "Name,Cots\nElm High,600",
    "Name,Room,Cots\nElm HS,Gym,300\nElm HS,Sports hall,310\nElm HS,Cafeteria,100",
  )
  tab.type("How S3 counts", "Surveyed twice")
  for button in ["Take S4 out", "Tie to one site", "Reopen it and combine"] { tab.click(button) }
  expect preview(tab) == ["Smaller rooms −200"]
}

test "combining keeps every mark that she set, in the decided site and on the desk" {
  marks = [
    ("P3", each(("Counts", "counts"), ("Double count", "repeat"), ("Not visited", "unseen"))),
    ("S3", each(("Counts", "counts"), ("Surveyed twice", "repeat"))),
    ("P4", each(("Counts", "counts"), ("Not visited", "unseen"))),
  ]
  tab = open_tab("/")
  paste_lists(
    tab,
    "Name,Cots\nElm High Gym,300\nElm High Annex,50\nElm High Library,70",
    "Name,Room,Cots\nElm HS,Gym,300\nElm HS,Sports hall,310\nElm HS,Library,closed",
  )
  for button in ["Take P4 out", "Take S4 out"] { tab.click(button) }
  for (id, (label, _)) in marks {
    if id == "P4" { tab.click("Tie to one site") }
    tab.type("How {id} counts", label)
  }

  tab.click("Reopen it and combine")
  for (id, (_, role)) in marks { expect tab.value("How {id} counts") == role }
}

test "a gym that's in both lists under two names isn't accepted twice unseen" {
  tab = open_tab("/")
  paste_lists(
    tab,
    "Name,Address,Cots\nBayview Academy (was Dock School),1 Elm St,600\nDock School,1 Elm St,500",
    "Name,Room,Address,Cots\nBayview Academy,Gym,1 Elm St,300\nDock School,Gym,1 Elm St,300",
  )
  tab.click("To do (2)")
  expect tab.texts(css(".sites .badge")) == ["Needs a look", "Needs a look"]
}

test "a match is clear only if it's like no other, whether or not that one is decided" {
  (twin, badge) = each(
    ("Dock School,1 Elm St", "Needs a look"),
    ("Dock School (now Bayview Academy),9 Dock St", "Needs a look"),
    ("Bayview Academy,7 Elm St", "Needs a look"),
    ("Bayview Academy,9 Dock St", "Clear match"),
    ("Dock School,7 Elm St", "Clear match"),
  )
  both = "Name,Address,Cots\nBayview Academy,1 Elm St,600\n{twin},500"
  tab = open_tab("/")
  paste_lists(tab, both, both)
  tab.click(each("Skip for now", "Tie to one site"))
  expect rows_on_desk(tab) == "P3 S3"
  expect tab.texts(css(".match .badge")) == [badge]
}

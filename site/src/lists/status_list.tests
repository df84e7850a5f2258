import test_tabs { BrowserTab, css, open_tab }
import ../helpers {
  decided_sites, figures, five_rooms, give_meanings, meant_figures, notes_on_lists, paste_lists,
  replace_survey, rows_on_desk, tie_five_rooms,
}

with test_tabs

fn listed(tab: BrowserTab) -> List<Text> { tab.texts(css(".status-text")) }

test "meanings move the figures, keep the decisions, and outlast a reload" {
  tab = open_tab("/")
  tie_five_rooms(tab)
  expect figures(tab) == "900 0 0 0 −900 0 0 0 0"
  expect tab.texts(css(".meanings")) == []
  tab.click("Edit the lists")
  expect listed(tab)
    == ["Approved 2 rows, unclear", "Flood damage 2 rows, unclear", "No access 1 row"]
  expect tab.count(css(".statuses select")) == 2
  expect tab.texts(css(".barred")) == ["Shows no visit, so it can’t be given a meaning"]
  tab.type("Meaning of Approved", "Open")
  tab.type("Meaning of Flood damage", "Closed")
  expect tab.has_text(css(".survey p"), "5 rows, 340 places.")
  expect tab.texts(css(".consequence")) == ["This keeps 4 of the 4 decisions made so far."]
  tab.click("Use these lists")
  expect figures(tab) == meant_figures

  tab.reload()
  expect figures(tab) == meant_figures and decided_sites(tab).size == 4
  expect tab.texts(css(".meanings"))
    == ["The planner reads the survey’s “Approved” as Open, “Flood damage” as Closed."]
  expect notes_on_lists(tab) == [
    "Survey, line 6. It’s marked as closed, but its visit column says “No”, so it’s read as not visited.",
  ]
  tab.click(css(".band.tone-unconfirmed"))
  expect tab.texts(css(".site")) == ["Elm High", "Pine Lodge"]
}

test "a known word can be given another meaning, and get its own back" {
  tab = open_tab("/")
  paste_lists(
    tab,
    "Name,Room,Address,Capacity\nOak Hall,,5 Oak Ave,90",
    "Name,Room,Address,Capacity,Status,Visited\nOak Hall,,5 Oak Ave,40,Closed,Yes",
  )
  tab.click("Tie to one site")
  expect figures(tab) == "90 −90 0 0 0 0 0 0 0"
  for (word, expected) in [
    ("Open", "90 0 0 −50 0 0 0 0 40"),
    ("Not visited", "90 0 0 0 −90 0 0 0 0"),
    ("No meaning", "90 −90 0 0 0 0 0 0 0"),
  ] {
    give_meanings(tab, [("Closed", word)])
    expect figures(tab) == expected and decided_sites(tab) == ["Oak Hall"]
  }
}

test "a meaning that turns a row into a total drops its site, and the dialog says so" {
  tab = open_tab("/")
  rooms = ["Gym,12 Elm St,300", "Cafeteria,12 Elm St,120", "Total,12 Elm St,420"]
  paste_lists(
    tab,
    five_rooms.lines()[..3].join("\n"),
    "Name,Room,Address,Capacity,Status,Visited\n{rooms.map(it => "Elm High,{it},Approved,Yes").join("\n")}",
  )
  expect rows_on_desk(tab) == "P2 P3 S2 S3 S4"
  tab.click("Tie to one site")
  expect figures(tab) == "600 0 0 0 −600 0 0 0 0"
  tab.click("Edit the lists")
  tab.type("Meaning of Approved", "Open")
  expect tab.texts(css(".consequence")) == [
    "This keeps 0 of the 1 decision made so far. A decision is dropped when any of its rows has changed or gone, or is now left out as a total.",
  ]
  tab.click("Use these lists")
  expect figures(tab) == "600 0 0 0 0 0 0 −180 420"
  expect notes_on_lists(tab)
    == ["Survey, line 4. It’s the total of rooms that are listed above, so it’s left out."]
}

test "the example's statuses are listed with the unclear first, and keep their meanings" {
  tab = open_tab("/")
  for button in ["Paste your lists", "Fill in the example"] { tab.click(button) }
  expect listed(tab)[..3] == ["closed? 1 row, unclear", "OK 16 rows", "Sold 1 row"]
  tab.type("Meaning of Sold", "Not visited")
  for button in ["Use these lists", "Paste your lists", "Fill in the example", "Use these lists"] {
    tab.click(button)
  }

  expect figures(tab) == "7,370 −350 −240 −190 −820 +90 +340 −1,990 4,210"
}

test "a blank status is listed without a choice, and a line that's left out isn't counted" {
  tab = open_tab("/")
  tab.click("Paste your lists")
  replace_survey(tab, "Name,Cots,Status\nOak,4,\nAsh,5,OK\nAsh,5,OK\nName,Cots,Status")
  expect listed(tab) == ["Blank 1 row", "OK 1 row"] and tab.count(css(".statuses select")) == 1
  replace_survey(tab, "Name,Cots\nOak,4")
  expect tab.has_text(css(".survey p"), "1 row, 4 places.") and listed(tab) == []
}

test "two tabs' meanings are both kept, and she's warned if they clash" {
  (theirs, expected) =
    each(("Flood damage", meant_figures), ("Approved", "900 0 0 −50 −510 0 0 0 340"))
  first = open_tab("/")
  tie_five_rooms(first)
  first.click("Edit the lists")
  first.type("Meaning of Approved", "Open")
  second = open_tab("/")
  give_meanings(second, [(theirs, "Closed")])
  expect first.is_visible(css(".clash")) == (theirs == "Approved")
  first.click("Use these lists")
  expect figures(second) == expected
}

test "a meaning keeps line 9 counting and line 10 its repeat, though the two read the same" {
  var lines: List<Text> = ["Name,Room,Address,Capacity,Status"]
  for room in 1..=7 { lines.push("Elm School,Room {room},12 Elm St,10,Open") }
  for status in ["Approved", "Passed"] { lines.push("Elm School,Gym,12 Elm St,100,{status}") }
  tab = open_tab("/")
  paste_lists(tab, "Name,Address,Capacity\nElm School,12 Elm St,200", lines.join("\n"))
  expect [tab.value("How S9 counts"), tab.value("How S10 counts")] == ["counts", "repeat"]
  tab.click("Tie to one site")
  expect figures(tab) == "200 0 0 0 −130 0 0 0 70"
  expect notes_on_lists(tab).map(note => note.cut('.').0) == ["Survey, line 9", "Survey, line 10"]

  give_meanings(tab, [("Approved", "Open"), ("Passed", "Open")])
  expect figures(tab) == "200 0 0 −30 0 0 0 0 170" and decided_sites(tab) == ["Elm School"]
  tab.click(css(".band.tone-smaller_rooms"))
  expect tab.texts(css("article .row-id"))[8..] == ["S9", "S10"]
  expect tab.texts(css("article .says"))[8..]
    == ["Elm School, Gym: 100", "Elm School, Gym: 100 (surveyed twice)"]
}

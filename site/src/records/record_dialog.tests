import test_tabs { BrowserTab, css, open_blank_tab, open_tab, wait }
import ../helpers {
  bring_up, cafeteria_record, decided_sites, figures, meant_figures, open_meant_county, open_record,
  paste_lists, preview, record, recorded_figures, replace_survey, rows_on_desk, save_record,
  unclear_survey,
}

with test_tabs

// A test's clock starts at 09:00 UTC on this day.
const today = "2027-03-01"
const tomorrow = "2027-03-02"

fn refusal(tab: BrowserTab) -> Text { tab.texts(css(".recording [role=alert]")).join("") }

test "a record is made from the rows behind a step, is saved at once, and can be replaced or removed" {
  tab = open_meant_county()
  tab.click(css(".band.tone-unconfirmed"))
  tab.click("Record a finding on S3")
  save_record(tab, "120")
  tab.reload()
  expect figures(tab) == recorded_figures and decided_sites(tab).size == 4
  tab.click(css(".band.tone-smaller_rooms"))
  expect tab.texts(css(".provenance")) == [cafeteria_record, cafeteria_record]

  open_record(tab, "S3")
  expect ["Number of places", "Day of the visit", "Who went"].map(field => tab.value(field))
    == ["120", "2026-05-02", "Team B"]
  save_record(tab, "350")
  expect figures(tab) == "900 −150 0 −50 −60 +50 0 0 690"
  open_record(tab, "S3")
  tab.click("Remove the record")
  expect figures(tab) == meant_figures and decided_sites(tab).size == 4
  expect tab.texts(css(".provenance")) == []
}

test "a number or a closure is refused without a visit, and Not visited needs none" {
  tab = open_meant_county()
  open_record(tab, "S6")
  for (finding, day, who, why) in [
    ("Closed", today, "", "Say who went, since a number or a closure needs a visit."),
    ("40", today, " \u{a0}", "Say who went, since a number or a closure needs a visit."),
    ("Closed", "", "Team B", "Give the day of the visit, since a number or a closure needs one."),
    ("Closed", tomorrow, "Team B", "The day of the visit can’t be later than today."),
  ] {
    save_record(tab, finding, day: day, who: who)
    expect refusal(tab) == why
  }

  for count in ["-5", "−5", "12.5", "1,000,001", "1,5", ""] {
    save_record(tab, count)
    expect refusal(tab) == "Give a whole number of places from 0 to 1,000,000."
  }

  expect figures(tab) == meant_figures
  save_record(tab, "Closed", day: today)
  expect figures(tab) == "900 −210 0 −50 −300 0 0 0 340"
  open_record(tab, "S5")
  save_record(tab, "Not visited", day: "", who: "")
  expect figures(tab) == "900 −60 0 −50 −450 0 0 0 340"
  expect tab.texts(css(".provenance")).sorted() == [
    "Planner’s record: Closed (2027-03-01, Team B). The survey had it as not visited.",
    "Planner’s record: Not visited. The survey had it as closed.",
  ]
}

test "both ends of the range can be recorded" {
  tab = open_meant_county()
  record(tab, "S6", "0")
  expect figures(tab) == "900 −150 0 −110 −300 0 0 0 340"
  record(tab, "S6", "1,000,000")
  expect figures(tab) == "900 −150 0 −50 −300 +999,940 0 0 1,000,340"
}

test "undoing leaves a record alone, and a room that's surveyed twice still adds nothing" {
  tab = open_meant_county()
  record(tab, "S3", "120")
  tab.click("Undo Elm High")
  expect figures(tab) == "900 −150 0 −50 −60 0 0 −180 460"
  tab.click("This match")
  expect rows_on_desk(tab) == "P2 P3 S2 S3" and tab.texts(css(".provenance")) == [cafeteria_record]
  tab.type("How S3 counts", "Surveyed twice")
  tab.click("Tie to one site")
  expect figures(tab) == "900 −150 0 −350 −60 0 0 0 340"
  for button in ["More", "Undo every decision…", "Undo them all"] { tab.click(button) }
  expect figures(tab) == "900 0 0 0 0 0 0 −440 460"
}

test "a record on the desk moves the match's preview, and the match stays there" {
  tab = open_tab("/")
  paste_lists(tab, "Name,Cots\nGrange,50\nArmory,70", "Name,Cots\nGrange,\nArmory,90\nLibrary,80")
  expect rows_on_desk(tab) == "P3 S3"
  tab.click("Record a finding on S3")
  save_record(tab, "10")
  expect rows_on_desk(tab) == "P3 S3" and preview(tab) == ["Smaller rooms −60"]
  bring_up(tab, "Grange")
  tab.type("Tie another row to this site", "armory")
  expect tab.texts(css(".option .provenance"))
    == ["Planner’s record: 10 (2026-05-02, Team B). The survey had it as 90."]
}

test "a match that's half arranged outlasts a record" {
  tab = open_tab("/")
  for button in ["Take P9 out", "Record a finding on S3"] { tab.click(button) }
  save_record(tab, "Closed")
  expect rows_on_desk(tab) == "P2 S2 S3"
}

test "the day is judged by the planner's own today, as she saves" {
  tab = open_blank_tab()
  tab.set_time_zone("Pacific/Honolulu")
  tab.visit("/")
  tab.click("Record a finding on S3")
  save_record(tab, "Closed", day: today)
  expect refusal(tab) == "The day of the visit can’t be later than today."
  wait(2h)
  tab.click("Save the record")
  expect tab.count(css(".provenance")) == 1
}

test "two tabs' records are both kept, and neither lands on a line that has moved" {
  (first, second) = (open_meant_county(), open_tab("/"))
  open_record(first, "S3")
  record(second, "S6", "Closed")
  save_record(first, "120")
  expect figures(second) == "900 −210 0 −230 0 0 0 0 460"

  open_record(first, "S4")
  second.click("Edit the lists")
  replace_survey(second, unclear_survey.replace("Visited\n", "Visited\nFir,,,,Locked,No\n"))
  second.click("Use these lists")
  save_record(first, "Closed")
  expect refusal(first) == "Another tab has changed this row. Cancel, and find it again."
  expect figures(first) == "900 −210 0 −230 0 0 0 0 460"
}

test "the browser asks before a reload loses a record that's half filled in" {
  is_typed = each(false, true)
  tab = open_tab("/")
  tab.click("Record a finding on S3")
  if is_typed { tab.type("Who went", "Jo") }
  tab.reload()
  expect tab.browser_messages().has("Leave site?") == is_typed
}

test "saved work with a recorded closure that names nobody is refused" {
  tab = open_meant_county()
  record(tab, "S6", "Closed")
  saved = tab.stored(:local, "county") else panic("the record was saved")
  tab.store(:local, "county", saved.replace("Team B", ""))
  expect tab.is_visible("The work saved in this browser can’t be read, so this is the example.")
}

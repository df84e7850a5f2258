// What the chart's notes and the download say of a record.
import test_tabs { css, open_tab }
import ../helpers {
  cafeteria_record, downloaded, figures, notes_on_lists, open_meant_county, paste_lists, record,
}

with test_tabs

test "a line under the chart counts the records, and gives the total without them" {
  tab = open_meant_county()
  expect tab.texts(css(".records")) == []
  record(tab, "S3", "120")
  expect tab.texts(css(".records"))
    == ["The figures follow 1 record that the planner made. Without it, the surveyed total is 340."]
  expect tab.count(css("[data-tip='Elm High, Cafeteria: 120. {cafeteria_record}']")) == 1
  record(tab, "S4", "Closed")
  expect figures(tab) == "900 −240 0 −180 −60 0 0 0 420"
  expect tab.texts(css(".records")) == [
    "The figures follow 2 records that the planner made. Without them, the surveyed total is 340.",
  ]
}

test "the download gives a record, the day, who went and what the survey said" {
  tab = open_meant_county()
  record(tab, "S3", "120")
  expect downloaded(tab).filter(line => line.contains("S3")) == [
    "Smaller rooms / Elm High / -180 / P2 Elm High, Gym: 400 | P3 Elm High, Cafeteria: 200 | S2 Elm High, Gym: 300 | S3 Elm High, Cafeteria: 120 [{cafeteria_record}]",
  ]
}

test "the download has a record even when that leaves its site in no step" {
  tab = open_meant_county()
  record(tab, "S4", "90")
  lines = downloaded(tab)
  expect lines[lines.size - 2..] == [
    "As promised / Oak Hall / 0 / S4 Oak Hall: 90 [Planner’s record: 90 (2026-05-02, Team B). The survey had it as 40.]",
    "Surveyed /  / 390 / ",
  ]
}

test "a recorded row loses the note on how it's read, but not one on its name" {
  tab = open_tab("/")
  paste_lists(tab, "Name,Cots\nElm,90\nOak,TBD", "Name,Room,Cots\nElm,Gym,wet\n,Hall,damp")
  for _ in 0..2 { tab.click(css(".match .primary")) }
  record(tab, "S3", "20")
  expect notes_on_lists(tab) == [
    "Plan, line 3. “TBD” isn’t a number of places, so it promises none.",
    "Survey, line 2. “wet” isn’t a clear finding, so it’s read as not visited.",
    "Survey, line 3. It has no name, so it’s listed under “Elm”.",
  ]
}

test "the printout has the records and the meanings, but not the buttons" {
  tab = open_meant_county()
  record(tab, "S3", "120")
  tab.click(css(".band.tone-smaller_rooms"))
  expect tab.is_visible(css("article .record-button"))
  tab.set_printing(true)
  expect [".records", ".meanings", "article .provenance"].all(part => tab.is_visible(css(part)))
  expect not tab.is_visible(css(".record-button"))
}

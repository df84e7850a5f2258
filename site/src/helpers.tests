// Steps and questions that the page tests share.
import csv
import test_tabs { BrowserTab, css, open_tab }

// Promised, closures, double counts, smaller, unconfirmed, larger, new, undecided and surveyed.
pub fn figures(tab: BrowserTab) -> Text { tab.texts(css(".band .figure")).join(" ") }

pub const opening_figures = "7,370 −850 −240 −190 −320 +90 +340 −1,990 4,210"

pub fn rows_on_desk(tab: BrowserTab) -> Text { tab.texts(css(".rows .row-id")).join(" ") }

pub fn preview(tab: BrowserTab) -> List<Text> { tab.texts(css(".match .effect")) }

pub fn add_row(tab: BrowserTab, query: Str) {
  tab.type("Tie another row to this site", query)
  tab.press("enter")
}

fn open_tray(tab: BrowserTab, position: Int) { tab.click(css("[role=tab]:nth-child({position})")) }

pub fn bring_up(tab: BrowserTab, title: Str) {
  open_tray(tab, 2)
  tab.click("Review {title}")
}

pub fn decided_sites(tab: BrowserTab) -> List<Text> {
  open_tray(tab, 3)
  tab.texts(css(".sites b"))
}

fn fill_in_lists(tab: BrowserTab, plan: Str, survey: Str) {
  tab.click("Paste your lists")
  tab.paste("The county plan", plan)
  tab.paste("The site survey", survey)
}

// The lists are in the dialog, and haven't been used yet.
pub fn open_dialog_with(plan: Str, survey: Str) -> BrowserTab {
  tab = open_tab("/")
  fill_in_lists(tab, plan, survey)
  tab
}

pub fn paste_lists(tab: BrowserTab, plan: Str, survey: Str, pick: Str? = none) {
  fill_in_lists(tab, plan, survey)
  if pick is some(heading) { tab.click(heading) }
  tab.click("Use these lists")
}

pub fn open_saved_work(saved: Str) -> BrowserTab {
  tab = open_tab("/")
  tab.store(:local, "county", saved)
  tab.reload()
  tab
}

// Typing it would read the survey again at each key.
pub fn replace_survey(tab: BrowserTab, survey: Str) {
  tab.type("The site survey", "")
  tab.paste("The site survey", survey)
}

// Opens the notes under the chart, if there are any, and reads them.
pub fn notes_on_lists(tab: BrowserTab) -> List<Text> {
  if tab.is_visible(css("figcaption details:not([open])")) { tab.click(css("figcaption summary")) }
  tab.texts(css("figcaption .remarks li"))
}

// Downloads the chart, and reads its lines.
pub fn downloaded(tab: BrowserTab) -> List<Text> {
  tab.click("Download CSV")
  csv.rows(tab.downloads()[0].text(), ',').map(cells => cells.join(" / "))
}

pub const five_rooms = """
  Name,Room,Address,Capacity
  Elm High,Gym,12 Elm St,400
  Elm High,Cafeteria,12 Elm St,200
  Oak Hall,,5 Oak Ave,90
  Ash Church,,7 Ash Rd,150
  Pine Lodge,,3 Pine Way,60
  """

pub const unclear_survey = """
  Name,Room,Address,Capacity,Status,Visited
  Elm High,Gym,12 Elm St,300,Approved,Yes
  Elm High,Cafeteria,12 Elm St,,No access,No
  Oak Hall,,5 Oak Ave,40,APPROVED,Yes
  Ash Church,,7 Ash Rd,,Flood damage,Yes
  Pine Lodge,,3 Pine Way,,Flood damage,No
  """

// The figures once "Approved" means Open, and "Flood damage" Closed.
pub const meant_figures = "900 −150 0 −50 −360 0 0 0 340"

pub fn tie_five_rooms(tab: BrowserTab) {
  paste_lists(tab, five_rooms, unclear_survey)
  for _ in 0..4 { tab.click("Tie to one site") }
}

pub fn give_meanings(tab: BrowserTab, meanings: [(Str, Str)]) {
  tab.click("Edit the lists")
  for (status, word) in meanings { tab.type("Meaning of {status}", word) }
  tab.click("Use these lists")
}

// The five rooms, tied to their four sites and with both meanings given.
pub fn open_meant_county() -> BrowserTab {
  tab = open_tab("/")
  tie_five_rooms(tab)
  give_meanings(tab, [("Approved", "Open"), ("Flood damage", "Closed")])
  tab
}

// Opens the form from the desk's tray of decided sites.
pub fn open_record(tab: BrowserTab, id: Str) {
  open_tray(tab, 3)
  tab.click(css("#desk .record-button[aria-label$=' {id}']"))
}

// `finding` is Closed, Not visited or a number.
pub fn save_record(tab: BrowserTab, finding: Str, day: Str = "2026-05-02", who: Str = "Team B") {
  is_number = finding is not "Closed" | "Not visited"
  tab.type("Finding", if is_number { "A number of places" } else { finding })
  if is_number { tab.type("Number of places", finding) }
  tab.type("Day of the visit", day)
  tab.type("Who went", who)
  tab.click("Save the record")
}

pub fn record(tab: BrowserTab, id: Str, finding: Str) {
  open_record(tab, id)
  save_record(tab, finding)
}

// The figures once 120 is recorded on the Cafeteria, and what its row then says.
pub const recorded_figures = "900 −150 0 −230 −60 0 0 0 460"

pub const cafeteria_record =
  "Planner’s record: 120 (2026-05-02, Team B). The survey had it as not visited."

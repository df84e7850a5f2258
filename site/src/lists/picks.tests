// What happens when the lists need several picks at once.
import test_tabs { BrowserTab, css, open_tab }
import ../helpers {
  decided_sites, figures, give_meanings, notes_on_lists, open_dialog_with, open_saved_work, record,
  replace_survey,
}

with test_tabs

const plan = "Name,Address,Capacity\nElm School,12 Elm St,200\nOak Hall,5 Oak Ave,90"

const wide_plan = """
  Name,Address,Capacity,Cots on hand,Outcome
  Elm School,12 Elm St,200,150,Closed
  Oak Hall,5 Oak Ave,90,30,Flooded
  """

const survey = """
  Name,Address,Plan capacity,Usable cots,Outcome
  Elm School,12 Elm St,200,200,Flooded
  Oak Hall,5 Oak Ave,90,44,Open
  """

const about_places = "Which column holds the survey’s places?"
const in_tens = "290 −200 0 −20 0 0 0 0 70"

fn questions(tab: BrowserTab) -> List<Text> { tab.texts(css(".choices legend")) }

fn picked(tab: BrowserTab) -> List<Text> { tab.texts(css(".choices label:has(:checked)")) }

fn pick_and_tie(tab: BrowserTab, picks: [Str]) {
  for pick in picks { tab.click(pick) }
  for button in ["Use these lists", "Tie to one site", "Tie to one site"] { tab.click(button) }
}

test "a survey that needs both picks asks for its places first, and the notes name both" {
  tab = open_dialog_with(plan, survey)
  expect questions(tab) == [about_places]
  tab.click("Usable cots")
  expect questions(tab) == [about_places, "Which column holds the survey’s status?"]
  expect tab.texts(css("label:has([name=status-column])")) == ["Outcome", "None of these"]
  pick_and_tie(tab, ["Outcome"])
  expect figures(tab) == "290 0 0 −46 −200 0 0 0 44"
  expect notes_on_lists(tab) == [
    "Survey, line 1. Several columns could hold the places, and “Usable cots” is the one used.",
    "Survey, line 1. “Outcome” is the column used for the status.",
    "Survey, line 2. “Flooded” isn’t a clear finding, so it’s read as not visited.",
  ]
}

// Both picks, a meaning, a record and a rounding.
fn open_briefing() -> BrowserTab {
  tab = open_dialog_with(plan, survey)
  pick_and_tie(tab, ["Usable cots", "Outcome"])
  give_meanings(tab, [("Flooded", "Closed")])
  record(tab, "S3", "67")
  tab.click("Tens")
  tab
}

// The page wrote this after `open_briefing`, when each pick was a field of its own.
const saved_briefing = `{"lists":{"county":"","plan":"Name,Address,Capacity\nElm School,12 Elm St,200\nOak Hall,5 Oak Ave,90","survey":"Name,Address,Plan capacity,Usable cots,Outcome\nElm School,12 Elm St,200,200,Flooded\nOak Hall,5 Oak Ave,90,44,Open","survey_pick":"Usable cots","status_pick":{"column":"Outcome"},"meanings":{"flooded":"closed"}},"ledger":{"entries":[{"row":{"id":"P2","name":"Elm School","room":"","address":"12 Elm St","note":"","finding":{"promised":200}},"role":"counts","site":9},{"row":{"id":"P3","name":"Oak Hall","room":"","address":"5 Oak Ave","note":"","finding":{"promised":90}},"role":"counts","site":10},{"row":{"id":"S2","name":"Elm School","room":"","address":"12 Elm St","note":"","finding":"closed"},"role":"counts","site":9},{"row":{"id":"S3","name":"Oak Hall","room":"","address":"5 Oak Ave","note":"","finding":{"counted":67},"record":{"day":"2026-05-02","who":"Team B","survey_said":{"counted":44}}},"role":"counts","site":10}],"next_site":11},"rounding":"tens"}`

test "picks, meanings and records are saved just as earlier versions saved them" {
  tab = open_briefing()
  expect figures(tab) == in_tens
  expect tab.stored(:local, "county") == saved_briefing
}

test "saved picks, decisions and a record outlast a survey whose lines and columns are reversed" {
  tab = open_saved_work(saved_briefing)
  expect figures(tab) == in_tens
  tab.click("Edit the lists")
  replace_survey(
    tab,
    "Outcome,Usable cots,Plan capacity,Address,Name\nOpen,44,90,5 Oak Ave,Oak Hall\nFlooded,200,200,12 Elm St,Elm School",
  )
  expect picked(tab) == ["Usable cots", "Outcome"]
  expect tab.texts(css(".consequence")) == ["This keeps 2 of the 2 decisions made so far."]
  expect tab.texts(css(".dropped li")) == []
  tab.click("Use these lists")
  expect figures(tab) == in_tens and decided_sites(tab).size == 2
  expect tab.is_visible("Change the record on S2") and tab.is_visible("Record a finding on S3")
}

fn open_wide_plan() -> BrowserTab {
  tab = open_dialog_with(wide_plan, survey)
  for pick in ["Usable cots", "Outcome"] { tab.click(pick) }
  tab.type("Meaning of Flooded", "Closed")
  pick_and_tie(tab, ["Capacity"])
  tab
}

test "the plan is asked only for its places, and the survey's status and meanings don't touch it" {
  tab = open_wide_plan()
  expect figures(tab) == "290 −200 0 −46 0 0 0 0 44"
  tab.click("Edit the lists")
  expect tab.texts(css(".plan legend")) == ["Which column holds the plan’s places?"]
  expect tab.texts(css(".plan p")) == ["2 rows, 290 places. Columns used: Name, Address, Capacity."]
}

test "one tab's pick for the plan doesn't clash with another's for the status" {
  first = open_wide_plan()
  for button in ["Edit the lists", "Cots on hand"] { first.click(button) }
  second = open_tab("/")
  for button in ["Edit the lists", "None of these", "Use these lists"] { second.click(button) }
  expect not first.is_visible(css(".clash"))
  pick_and_tie(first, [])
  expect figures(first) == "180 0 0 0 0 +64 0 0 244" and first.texts(css(".meanings")) == []
  first.reload()
  first.click("Edit the lists")
  expect picked(first) == ["Cots on hand", "Usable cots", "None of these"]
}

test "a stray comma is pointed out before a pick that's missing" {
  broken =
    "Name,Address,Capacity,Outcome\nElm School,12 Elm St,1,200,Open\nOak Hall,5 Oak Ave,90,Closed"
  tab = open_dialog_with(plan, broken)
  expect tab.texts(css(".survey p"))
    == ["Line 2 seems to have a comma inside a cell. Put that cell in quotes."]
  replace_survey(tab, broken.replace("1,200", "\"1,200\""))
  expect tab.texts(css(".survey p")) == ["Say which column holds the status to use this list."]
  pick_and_tie(tab, ["Outcome"])
  expect figures(tab) == "290 −90 0 0 0 +1,000 0 0 1,200"
}

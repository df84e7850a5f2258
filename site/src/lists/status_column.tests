// What happens when a column that would go unread may hold the survey's statuses.
import test_tabs { BrowserTab, css, open_tab }
import ../helpers {
  decided_sites, figures, notes_on_lists, open_dialog_with, open_saved_work, record, replace_survey,
}

with test_tabs

const plan = "Name,Address,Capacity\nElm School,12 Elm St,200\nOak Hall,5 Oak Ave,90"

const none_of_them = "None of these"
const heeded = "290 −200 0 0 −90 0 0 0 0"
const in_full = "290 0 0 0 0 0 0 0 290"

fn survey_under(heading: Str, oak_hall: Str = "No access") -> Text {
  "Name,Address,Capacity,{heading}\nElm School,12 Elm St,200,Closed\nOak Hall,5 Oak Ave,90,{oak_hall}"
}

const rivals = """
  Name,Address,Capacity,Plan status,Survey result
  Elm School,12 Elm St,200,Active,Demolished
  Oak Hall,5 Oak Ave,40,Closed,Open
  """

fn offered(tab: BrowserTab) -> List<Text> { tab.texts(css(".choices label")) }

fn is_waiting(tab: BrowserTab) -> Bool {
  tab.is_disabled("Use these lists") and tab.count(css(".choices input:checked")) == 0
}

fn use_and_tie(tab: BrowserTab) {
  for button in ["Use these lists", "Tie to one site", "Tie to one site"] { tab.click(button) }
}

test "a heading that lists its statuses is read unasked" {
  tab = open_dialog_with(plan, survey_under("Status (open/closed/no access)"))
  expect offered(tab) == []
  use_and_tie(tab)
  expect figures(tab) == heeded
}

test "statuses under another heading wait for a pick" {
  heading = each("Findings", "Outcome", "Open/Closed")
  tab = open_dialog_with(plan, survey_under(heading))
  expect is_waiting(tab) and offered(tab) == [heading, none_of_them]
  tab.click(heading)
  use_and_tie(tab)
  expect figures(tab) == heeded
}

test "she can say that no column holds the status" {
  tab = open_dialog_with(plan, survey_under("Pool"))
  expect is_waiting(tab)
  tab.click(none_of_them)
  use_and_tie(tab)
  tab.reload()
  expect figures(tab) == in_full
  expect notes_on_lists(tab)
    == ["Survey, line 1. A column could hold the status, but none is used for it."]
}

test "nothing is asked about a road's status, or of the example" {
  tab = open_tab("/")
  for button in ["Paste your lists", "Fill in the example"] { tab.click(button) }
  expect offered(tab) == [] and not tab.is_disabled("Use these lists")
  tab.type("The county plan", plan)
  replace_survey(tab, survey_under("Road status", oak_hall: "Open"))
  expect offered(tab) == []
  use_and_tie(tab)
  expect figures(tab) == in_full
}

test "of two columns of statuses, her pick is used, outlasts a reload and follows its heading" {
  tab = open_dialog_with(plan, rivals)
  expect is_waiting(tab) and offered(tab) == ["Plan status", "Survey result", none_of_them]
  tab.click("Survey result")
  use_and_tie(tab)
  expect figures(tab) == "290 −200 0 −50 0 0 0 0 40"
  tab.reload()
  tab.click("Edit the lists")
  replace_survey(
    tab,
    "Name,Address,Capacity,Survey result,Plan status\nElm School,12 Elm St,200,Demolished,Active\nOak Hall,5 Oak Ave,40,Open,Closed",
  )
  expect tab.is_checked("Survey result")
  tab.click("Use these lists")
  expect figures(tab) == "290 −200 0 −50 0 0 0 0 40" and decided_sites(tab).size == 2
  expect notes_on_lists(tab)
    == ["Survey, line 1. “Survey result” is the column used for the status."]
}

test "a pick ends with its heading, and isn't revived by a later edit" {
  tab = open_dialog_with(plan, survey_under("Outcome"))
  for button in [each("Outcome", none_of_them), "Use these lists", "Edit the lists"] {
    tab.click(button)
  }

  replace_survey(tab, survey_under("Status"))
  expect offered(tab) == []
  use_and_tie(tab)
  expect figures(tab) == heeded and notes_on_lists(tab) == []
  tab.click("Edit the lists")
  replace_survey(tab, survey_under("Outcome"))
  expect is_waiting(tab)
}

test "naming the county keeps the pick that another tab has just changed" {
  first = open_dialog_with(plan, rivals)
  for button in ["Plan status", "Use these lists", "Edit the lists"] { first.click(button) }
  first.type("County", "Elm County")
  second = open_tab("/")
  for button in ["Edit the lists", "Survey result", "Use these lists"] { second.click(button) }
  use_and_tie(first)
  expect figures(second) == "290 −200 0 −50 0 0 0 0 40"
}

// The page wrote this from `rivals` before it asked, when it went by "Plan status".
const earlier_work = `{"lists":{"county":"","plan":"Name,Address,Capacity\nElm School,12 Elm St,200\nOak Hall,5 Oak Ave,90","survey":"Name,Address,Capacity,Plan status,Survey result\nElm School,12 Elm St,200,Active,Demolished\nOak Hall,5 Oak Ave,40,Closed,Open","meanings":{}},"ledger":{"entries":[{"row":{"id":"P2","name":"Elm School","room":"","address":"12 Elm St","note":"","finding":{"promised":200}},"role":"counts","site":9},{"row":{"id":"P3","name":"Oak Hall","room":"","address":"5 Oak Ave","note":"","finding":{"promised":90}},"role":"counts","site":10},{"row":{"id":"S2","name":"Elm School","room":"","address":"12 Elm St","note":"","finding":{"counted":200}},"role":"counts","site":9},{"row":{"id":"S3","name":"Oak Hall","room":"","address":"5 Oak Ave","note":"","finding":"closed"},"role":"counts","site":10}],"next_site":11},"rounding":"exact"}`

test "earlier work opens as it was, and its records outlast the pick that its next edit asks for" {
  tab = open_saved_work(earlier_work)
  expect figures(tab) == "290 −90 0 0 0 0 0 0 200" and decided_sites(tab).size == 2
  expect notes_on_lists(tab) == [
    "Survey, line 1. “Plan status” is the column used for the status.",
    "Survey, line 1. It’s charted as it was saved, but this list would now be refused. Edit the lists to see why.",
  ]

  record(tab, "S3", "30")
  tab.click("Edit the lists")
  expect is_waiting(tab)
  for button in ["Survey result", "Use these lists", "Tie to one site"] { tab.click(button) }
  expect figures(tab) == "290 −200 0 −60 0 0 0 0 30"
}

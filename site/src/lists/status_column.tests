// What happens when a column that would go unread may hold the survey's statuses.
import test_tabs { BrowserTab, css, open_tab }
import ../helpers { decided_sites, figures, notes_on_lists, replace_survey }

with test_tabs

const plan = "Name,Address,Capacity\nElm School,12 Elm St,200\nOak Hall,5 Oak Ave,90"

const none_of_them = "None of these"
const heeded = "290 −200 0 0 −90 0 0 0 0"
const in_full = "290 0 0 0 0 0 0 0 290"

fn survey_under(heading: Str, oak_hall: Str = "No access") -> Text {
  "Name,Address,Capacity,{heading}\nElm School,12 Elm St,200,Closed\nOak Hall,5 Oak Ave,90,{oak_hall}"
}

const rivals = """
  Name,Address,Capacity,Plan status,Survey result
  Elm School,12 Elm St,200,Active,Demolished
  Oak Hall,5 Oak Ave,40,Closed,Open
  """

fn paste(survey: Str) -> BrowserTab {
  tab = open_tab("/")
  tab.click("Paste your lists")
  tab.paste("The county plan", plan)
  tab.paste("The site survey", survey)
  tab
}

fn offered(tab: BrowserTab) -> List<Text> { tab.texts(css(".choices label")) }

fn is_waiting(tab: BrowserTab) -> Bool {
  tab.is_disabled("Use these lists") and tab.count(css(".choices input:checked")) == 0
}

fn use_and_tie(tab: BrowserTab) {
  for button in ["Use these lists", "Tie to one site", "Tie to one site"] { tab.click(button) }
}

test "a heading that lists its statuses is read unasked" {
  tab = paste(survey_under("Status (open/closed/no access)"))
  expect offered(tab) == []
  use_and_tie(tab)
  expect figures(tab) == heeded
}

test "statuses under another heading wait for a pick" {
  heading = each("Findings", "Outcome", "Open/Closed")
  tab = paste(survey_under(heading))
  expect is_waiting(tab) and offered(tab) == [heading, none_of_them]
  tab.click(heading)
  use_and_tie(tab)
  expect figures(tab) == heeded
}

test "she can say that no column holds the status" {
  tab = paste(survey_under("Pool"))
  expect is_waiting(tab)
  tab.click(none_of_them)
  use_and_tie(tab)
  tab.reload()
  expect figures(tab) == in_full
  expect notes_on_lists(tab)
    == ["Survey, line 1. A column could hold the status, but none is used for it."]
}

test "nothing is asked about a road's status, or of the example" {
  tab = open_tab("/")
  for button in ["Paste your lists", "Fill in the example"] { tab.click(button) }
  expect offered(tab) == [] and not tab.is_disabled("Use these lists")
  tab.type("The county plan", plan)
  replace_survey(tab, survey_under("Road status", oak_hall: "Open"))
  expect offered(tab) == []
  use_and_tie(tab)
  expect figures(tab) == in_full
}

test "of two columns of statuses, her pick is used, outlasts a reload and follows its heading" {
  tab = paste(rivals)
  expect is_waiting(tab) and offered(tab) == ["Plan status", "Survey result", none_of_them]
  tab.click("Survey result")
  use_and_tie(tab)
  expect figures(tab) == "290 −200 0 −50 0 0 0 0 40"
  tab.reload()
  tab.click("Edit the lists")
  replace_survey(
    tab,
    "Name,Address,Capacity,Survey result,Plan status\nElm School,12 Elm St,200,Demolished,Active\nOak Hall,5 Oak Ave,40,Open,Closed",
  )
  expect tab.is_checked("Survey result")
  tab.click("Use these lists")
  expect figures(tab) == "290 −200 0 −50 0 0 0 0 40" and decided_sites(tab).size == 2
  expect notes_on_lists(tab)
    == ["Survey, line 1. “Survey result” is the column used for the status."]
}

import test_tabs { BrowserTab, becomes_true, css, in_row, open_tab }
import ../helpers { decided_sites, figures, paste_lists, rows_on_desk }

with test_tabs

fn select(tab: BrowserTab, name: Str) { tab.click(css(".band.tone-{name}")) }

fn heading(tab: BrowserTab) -> Text { tab.texts(css("#behind h2")).join("") }

test "selecting a step shows its sites and their rows, and selecting it again hides them" {
  tab = open_tab("/")
  select(tab, "smaller_rooms")
  expect heading(tab) == "Smaller rooms: −190 from 3 sites"
  expect tab.texts(css(".places")) == ["−90", "−55", "−45"]
  expect tab.texts(css(".says")) == [
    "Whitcomb Elementary: 300",
    "Whitcombe Elem.: 210",
    "Bayou Clair Recreation Center: 240",
    "Bayou Clair Rec Ctr: 240 (double count)",
    "Bayou Clair Rec Center: 185",
    "Grace United Methodist Church: 140",
    "Grace UMC, Fellowship hall: 95",
  ]

  select(tab, "smaller_rooms")
  expect heading(tab) == ""
}

test "the rows follow each decision and each undo" {
  tab = open_tab("/")
  select(tab, "double_counts")
  tab.click("Tie to one site")
  expect tab.texts(css(".places")) == ["−750", "−240"]
  tab.click("Undo the match of Bayou Clair Recreation Center")
  expect tab.texts(css(".site")) == ["Port Ellis High School"]
  expect figures(tab) == "7,370 −850 −750 −435 −320 +90 +340 −1,235 4,210"
  tab.click("Undo the match of Port Ellis High School")
  expect tab.is_visible("No rows are in this step.")
}

test "an undecided row can be found and brought to the desk" {
  tab = open_tab("/")
  select(tab, "undecided")
  expect heading(tab) == "Undecided: −1,990 from 30 rows"
  tab.type("Search these rows", "grange")
  expect becomes_true(2s, () => tab.texts(css(".places")) == ["−90", "+75"])
  tab.click("Decide S14")
  expect rows_on_desk(tab) == "P24 S14"
}

test "each total lists every row of its list" {
  tab = open_tab("/")
  select(tab, "promised")
  expect heading(tab) == "Promised: 7,370 from 23 rows"
  expect tab.texts(css(".places")).sum(text => text.to_int() else 0) == 7370
  select(tab, "surveyed")
  expect heading(tab) == "Surveyed: 4,210 from 24 rows"
  expect tab.texts(css(".places")).sum(text => text.to_int() else 0) == 4210
}

test "each site's small bar is in proportion to the largest" {
  tab = open_tab("/")
  select(tab, "closures")
  armory = tab.bounding_box(in_row("National Guard Armory", css(".places span")))
  school = tab.bounding_box(in_row("Pelican Point Elementary School", css(".places span")))
  expect (school.width / armory.width * 500.0).round() == 350.0
}

test "a repeat and an unseen annex are behind their steps even if they promise nothing" {
  tab = open_tab("/")
  plan = "Name,Cots\nElm High,300\nElm High,TBD\nElm High Annex,TBD"
  paste_lists(tab, plan, "Name,Cots\nElm HS,closed")
  tab.click("Tie to one site")
  expect figures(tab) == "300 −300 0 0 0 0 0 0 0"
  select(tab, "unconfirmed")
  expect tab.texts(css(".site")) == ["Elm High Annex"]
  expect tab.texts(css(".tone-double_counts .note"))
    == ["The plan lists 1 site more than once. One is Elm High."]
}

test "a double click on Undo match undoes one site, and a separate click undoes another" {
  tab = open_tab("/")
  select(tab, "promised")
  tab.double_click("Undo the match of Magnolia Ridge High School")
  expect figures(tab) == "7,370 −850 −240 −190 0 +90 +340 −2,310 4,210"
  expect decided_sites(tab).size == 7
  tab.click("Undo the match of National Guard Armory")
  expect figures(tab) == "7,370 −350 −240 −190 0 +90 +340 −2,810 4,210"
}

fn open_decided_example(browser: Str = "first") -> BrowserTab {
  tab = open_tab("/", browser: browser)
  for _ in 0..13 { tab.click(css(".match .primary")) }
  tab
}

test "a double click undoes one site of a step too" {
  tab = open_decided_example()
  select(tab, "smaller_rooms")
  tab.double_click("Undo the match of Port Ellis High School")
  expect decided_sites(tab).size == 20
}

test "in every table, a double click on an undo does just what one click does" {
  set_time_limit(120s)
  (once, twice) = (open_decided_example(), open_decided_example(browser: "another"))
  table = each(
    "promised",
    "closures",
    "double_counts",
    "smaller_rooms",
    "unconfirmed",
    "larger_rooms",
    "new_sites",
    "surveyed",
  )
  for tab in [once, twice] { select(tab, table) }
  undo = css("tbody tr:first-child [aria-label^='Undo the match']")
  once.click(undo)
  twice.double_click(undo)
  expect twice.screen() == once.screen()
  expect decided_sites(twice).size == 20
}

// What happens when several columns of a list could hold the places.
import test_tabs { BrowserTab, css, open_tab }
import ../helpers { decided_sites, figures, notes_on_lists }

with test_tabs

const smaller = "90 0 0 −50 0 0 0 0 40"

fn oak_grange(headings: Str, cells: Str) -> Text {
  "Name,Address,{headings}\nOak Grange,4 Oak Rd,{cells}"
}

fn paste(plan: Str, survey: Str) -> BrowserTab {
  tab = open_tab("/")
  tab.click("Paste your lists")
  tab.paste("The county plan", plan)
  tab.paste("The site survey", survey)
  tab
}

fn pick_and_tie(tab: BrowserTab, heading: Str) {
  expect tab.is_disabled("Use these lists")
  expect tab.count(css(".choices input:checked")) == 0
  for button in [heading, "Use these lists", "Tie to one site"] { tab.click(button) }
}

test "the lists wait for a pick, which outlasts a reload and follows its heading" {
  tab = paste(oak_grange("Capacity", "90"), oak_grange("Plan capacity,Survey capacity", "90,40"))
  pick_and_tie(tab, "Survey capacity")
  expect figures(tab) == smaller
  tab.reload()
  tab.click("Edit the lists")
  tab.type("The site survey", oak_grange("Survey capacity,Plan capacity", "40,90"))
  expect tab.is_checked("Survey capacity") and not tab.is_checked("Plan capacity")
  tab.click("Use these lists")
  expect figures(tab) == smaller
  expect decided_sites(tab) == ["Oak Grange"]
  expect notes_on_lists(tab) == [
    "Survey, line 1. Several columns could hold the places, and “Survey capacity” is the one used.",
  ]
}

test "the column that isn't picked isn't read as a visit column" {
  tab = paste(oak_grange("Capacity", "90"), oak_grange("Surveyed capacity,Usable cots", "60,40"))
  pick_and_tie(tab, "Usable cots")
  expect figures(tab) == smaller
}

test "only the list that has several such columns asks" {
  tab = paste(oak_grange("Capacity,Cots on hand", "90,10"), oak_grange("Capacity", "40"))
  expect tab.texts(css(".plan .choices label")) == ["Capacity", "Cots on hand"]
  expect tab.count(css(".survey .choices")) == 0
  pick_and_tie(tab, "Capacity")
  expect figures(tab) == smaller
}

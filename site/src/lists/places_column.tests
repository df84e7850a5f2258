// What happens when several columns of a list could hold the places.
import test_tabs { BrowserTab, css }
import ../helpers { decided_sites, figures, notes_on_lists, open_dialog_with }

with test_tabs

const smaller = "90 0 0 −50 0 0 0 0 40"

fn oak_grange(headings: Str, cells: Str) -> Text {
  "Name,Address,{headings}\nOak Grange,4 Oak Rd,{cells}"
}

fn pick_and_tie(tab: BrowserTab, heading: Str) {
  expect tab.is_disabled("Use these lists")
  expect tab.count(css(".choices input:checked")) == 0
  for button in [heading, "Use these lists", "Tie to one site"] { tab.click(button) }
}

test "the lists wait for a pick, which outlasts a reload and follows its heading" {
  tab = open_dialog_with(
    oak_grange("Capacity", "90"),
    oak_grange("Plan capacity,Survey capacity", "90,40"),
  )
  pick_and_tie(tab, "Survey capacity")
  expect figures(tab) == smaller
  tab.reload()
  tab.click("Edit the lists")
  tab.type("The site survey", oak_grange("Survey capacity,Plan capacity", "40,90"))
  expect tab.is_checked("Survey capacity") and not tab.is_checked("Plan capacity")
  tab.click("Use these lists")
  expect figures(tab) == smaller
  expect decided_sites(tab) == ["Oak Grange"]
  expect notes_on_lists(tab) == [
    "Survey, line 1. Several columns could hold the places, and “Survey capacity” is the one used.",
  ]
}

test "the column that isn't picked isn't read as a visit column" {
  tab = open_dialog_with(
    oak_grange("Capacity", "90"),
    oak_grange("Surveyed capacity,Usable cots", "60,40"),
  )
  pick_and_tie(tab, "Usable cots")
  expect figures(tab) == smaller
}

test "only the list that has several such columns asks" {
  tab = open_dialog_with(oak_grange("Capacity,Cots on hand", "90,10"), oak_grange("Capacity", "40"))
  expect tab.texts(css(".plan .choices label")) == ["Capacity", "Cots on hand"]
  expect tab.count(css(".survey .choices")) == 0
  pick_and_tie(tab, "Capacity")
  expect figures(tab) == smaller
}

test "each list has its own pick, which can be changed" {
  both = oak_grange("Capacity,Cots", "90,40")
  tab = open_dialog_with(both, both)
  tab.click(css(".plan label", text: "Capacity"))
  expect tab.is_disabled("Use these lists")
  tab.click(css(".survey label", text: "Cots"))
  tab.click("Use these lists")
  expect figures(tab) == "90 0 0 0 0 0 0 −50 40"
  tab.click("Edit the lists")
  tab.click(css(".plan label", text: "Cots"))
  tab.click("Use these lists")
  expect figures(tab) == "40 0 0 0 0 0 0 0 40"
}

test "a pick ends with its heading, and isn't revived by a later edit" {
  survey = oak_grange("Capacity,Cots", "60,40")
  tab = open_dialog_with(oak_grange("Capacity", "90"), survey)
  pick_and_tie(tab, "Cots")
  tab.click("Edit the lists")
  tab.type("The site survey", oak_grange("Capacity,Beds", "60,40"))
  expect tab.is_disabled("Use these lists") and tab.count(css(".choices input:checked")) == 0
  tab.type("The site survey", oak_grange("Capacity", "60"))
  tab.click("Use these lists")
  expect (figures(tab), notes_on_lists(tab).size) == ("90 0 0 0 0 0 0 −30 60", 0)
  tab.click("Edit the lists")
  tab.type("The site survey", survey)
  pick_and_tie(tab, "Cots")
  expect figures(tab) == smaller
}

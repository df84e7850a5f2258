import test_tabs { BrowserTab, css, open_tab }
import ../helpers {
  bring_up, decided_sites, figures, open_meant_county, open_record, opening_figures, paste_lists,
  record, rows_on_desk,
}

with test_tabs

const plan = """
  Name,Address,Capacity
  Elm High,12 Elm St,421
  Oak Hall,5 Oak Ave,90
  Ash Church,7 Ash Rd,181
  Pine Lodge,3 Pine Way,311
  """

const survey = """
  Name,Address,Capacity,Status
  Elm High,12 Elm St,308,Open
  Oak Hall,5 Oak Ave,90,Open
  Ash Church,7 Ash Rd,,Closed
  Pine Lodge,3 Pine Way,,Not visited
  Birch Gym,9 Birch St,91,Open
  """

const exact = "1,003 −181 0 −113 −311 0 +91 0 489"
const in_hundreds = "1,000 −200 0 −100 −300 0 +100 0 500"

fn open_five_sites() -> BrowserTab {
  tab = open_tab("/")
  paste_lists(tab, plan, survey)
  for _ in 0..5 { tab.click(css(".match .primary")) }
  tab
}

fn open_oak_hall(promised: Int, found: Int) -> BrowserTab {
  tab = open_tab("/")
  paste_lists(tab, "Name,Capacity\nOak Hall,{promised}", "Name,Capacity\nOak Hall,{found}")
  tab.click("Tie to one site")
  tab
}

fn chosen(tab: BrowserTab) -> List<Text> { tab.texts(css(".rounding [aria-pressed=true]")) }

test "it opens as Exact, and Tens rounds the chart and says so" {
  tab = open_five_sites()
  expect chosen(tab) == ["Exact"] and figures(tab) == exact
  expect not tab.screen().contains("rounded") and not tab.has_text(css("article"), "about")
  tab.click("Tens")
  expect chosen(tab) == ["Tens"] and figures(tab) == "1,000 −180 0 −110 −310 0 +90 0 490"
  expect tab.texts(css("h1"))
    == ["The county promises about 1,000 shelter places. The survey found about 490."]
  expect tab.has_text(css(".standfirst"), "That leaves a gap of about 510.")
  expect tab.texts(css(".rounded")) == [
    "The totals are rounded to the nearest 10, and each step up or down to a multiple of 10, so that they add up. The annotations and the rows are exact.",
  ]
}

test "Hundreds lasts through a reload and an edit, and Exact gives the figures back" {
  tab = open_five_sites()
  tab.click("Hundreds")
  expect figures(tab) == in_hundreds
  expect tab.texts(css(".standfirst")) == [
    "That leaves a gap of about 500. The largest drop, of about 300, is from buildings and rooms that nobody visited. Every row is accounted for.",
  ]
  tab.reload()
  expect figures(tab) == in_hundreds
  tab.click("Edit the lists")
  tab.type("County", "Elm County")
  tab.click("Use these lists")
  expect chosen(tab) == ["Hundreds"] and figures(tab) == in_hundreds
  tab.click("Exact")
  expect figures(tab) == exact and decided_sites(tab).size == 5
}

test "the printout has the rounded figures and the line, but not the choice" {
  tab = open_five_sites()
  tab.click("Hundreds")
  tab.set_printing(true)
  expect figures(tab) == in_hundreds and tab.has_text(css(".rounded"), "the nearest 100,")
  expect tab.is_visible(css(".rounded")) and not tab.is_visible(css(".rounding"))
}

test "the annotations, tooltips, rows, desk and download stay exact" {
  tab = open_five_sites()
  (notes, desk) = (tab.texts(css(".band .note")), tab.texts(css("#desk")))
  for button in ["Download CSV", "Hundreds", "Download CSV"] { tab.click(button) }
  expect tab.downloads()[1].text() == tab.downloads()[0].text()
  expect tab.texts(css(".band .note")) == notes and tab.texts(css("#desk")) == desk
  expect tab.has_text(css(".tone-smaller_rooms .note"), "Elm High is 113 short.")
  expect tab.count(css("[data-tip='Elm High: −113']")) == 1
  tab.click(css(".band.tone-smaller_rooms"))
  expect tab.texts(css("#behind h2")) == ["Smaller rooms: −113 from 1 site"]
  expect tab.texts(css(".places")) == ["−113"]
  expect tab.texts(css("article .says")) == ["Elm High: 421", "Elm High: 308"]
}

test "the rounded chart follows a record and an undo" {
  tab = open_five_sites()
  tab.click("Hundreds")
  record(tab, "S5", "290")
  expect figures(tab) == "1,000 −200 0 −100 0 0 +100 0 800"
  expect tab.has_text(css(".records"), "Without it, the surveyed total is 489.")
  open_record(tab, "S5")
  for button in ["Remove the record", "Undo Pine Lodge"] { tab.click(button) }
  expect figures(tab) == "1,000 −200 0 −100 0 0 +100 −300 500"
  bring_up(tab, "Pine Lodge")
  expect tab.has_text(css(".match .rows"), "311")
}

test "a half goes up, and the bars are drawn at the rounded figures" {
  tab = open_oak_hall(1250, 1050)
  tab.set_reduced_motion(true)
  tab.click("Hundreds")
  expect figures(tab) == "1,300 0 0 −200 0 0 0 0 1,100"
  whole = tab.bounding_box(css(".tone-promised .bar"))
  for (name, places) in [("smaller_rooms", 200.0), ("surveyed", 1100.0)] {
    width = tab.bounding_box(css(".tone-{name} .piece")).width
    expect (width / whole.width * 1300.0).round() == places
  }
}

test "a step that shows 0 keeps its annotation and its rows" {
  tab = open_oak_hall(400, 398)
  tab.click("Tens")
  expect figures(tab) == "400 0 0 0 0 0 0 0 400"
  expect tab.texts(css(".standfirst"))
    == ["That’s fewer than promised, by less than 10. Every row is accounted for."]
  expect tab.texts(css(".tone-smaller_rooms:not(.vacant) .note"))
    == ["Fewer cots fit at 1 site. Oak Hall is 2 short."]
  tab.click(css(".band.tone-smaller_rooms"))
  expect tab.texts(css(".site")) == ["Oak Hall"] and tab.texts(css(".places")) == ["−2"]
}

test "rounding changes nothing else that's saved" {
  tab = open_meant_county()
  record(tab, "S3", "120")
  saved = tab.stored(:local, "county") else panic("the record was saved")
  tab.click("Hundreds")
  expect tab.stored(:local, "county") == saved.replace(`"exact"`, `"hundreds"`)
  tab.click("Exact")
  expect tab.stored(:local, "county") == saved
}

test "one tab's choice leaves another's work alone, saved or not" {
  (first, second) = (open_tab("/"), open_tab("/"))
  second.click("Take P9 out")
  arranged = rows_on_desk(second)
  first.click("Hundreds")
  expect chosen(second) == ["Hundreds"] and rows_on_desk(second) == arranged
  second.click(css(".match .primary"))
  first.click("Tens")
  expect decided_sites(first).size == 9 and figures(first) == figures(second)
}

test "earlier work and the example open as Exact" {
  tab = open_five_sites()
  tab.click("Tens")
  saved = tab.stored(:local, "county") else panic("the choice was saved")
  tab.store(:local, "county", saved.replace(`,"rounding":"tens"`, ""))
  tab.reload()
  expect chosen(tab) == ["Exact"] and figures(tab) == exact
  for button in ["Tens", "More", "Load the example…", "Replace them"] { tab.click(button) }
  expect chosen(tab) == ["Exact"] and figures(tab) == opening_figures
}

test "the choice fits a phone" {
  tab = open_tab("/")
  tab.resize(320, 700)
  tab.click("Hundreds")
  expect figures(tab) == "7,400 −900 −200 −200 −300 +100 +300 −2,000 4,200"
  expect not tab.overflows_horizontally(css("html, .rounding, .rounding button"))
}

// What an edit of the lists does to a record.
import test_tabs { BrowserTab, css, open_tab, wait }
import ../helpers {
  cafeteria_record, decided_sites, figures, give_meanings, notes_on_lists, open_meant_county,
  open_record, open_saved_work, paste_lists, record, recorded_figures, replace_survey, save_record,
  unclear_survey,
}

with test_tabs

test "a record follows its line, and the dialog names it before a change drops it" {
  tab = open_meant_county()
  record(tab, "S3", "120")
  longer = unclear_survey.replace("Visited\n", "Visited\nBirch Gym,,9 Birch St,70,Approved,Yes\n")
  tab.click("Edit the lists")
  replace_survey(tab, longer)
  expect tab.texts(css(".dropped li")) == []
  tab.click("Use these lists")
  expect figures(tab) == "900 −150 0 −230 −60 0 0 +70 530" and decided_sites(tab).size == 4
  expect tab.is_visible("Change the record on S4")

  tab.click("Edit the lists")
  replace_survey(tab, longer.replace(",No access,No", "100,Open,Yes"))
  expect tab.texts(css(".dropped li")) == ["S4 Elm High, Cafeteria {cafeteria_record}"]
  expect tab.has_text(css(".consequence"), "This keeps 3 of the 4 decisions")
  tab.click("Use these lists")
  expect figures(tab) == "900 −150 0 −50 −60 0 0 −130 510"
  expect not decided_sites(tab).has("Elm High") and tab.texts(css(".records")) == []
}

const campus_headings = "Name,Room,Address,Capacity,Status"
const elm_high = "Elm High,Gym,12 Elm St,300,Open\n,Cafeteria,,,Not visited"
const birch_middle = "Birch Middle,Gym,9 Birch St,250,Open\n,Cafeteria,,,Not visited"
const both_schools = "600 0 0 −180 0 0 +250 0 670"

// Records a finding on Elm High's cafeteria, which has no name, and then pastes these lines.
fn edit_under_record(finding: Str, lines: Str) -> BrowserTab {
  tab = open_tab("/")
  paste_lists(tab, "Name,Address,Capacity\nElm High,12 Elm St,600", "{campus_headings}\n{elm_high}")
  tab.click("Tie to one site")
  record(tab, "S3", finding)
  tab.click("Edit the lists")
  replace_survey(tab, "{campus_headings}\n{lines}")
  tab
}

test "a record doesn't pass to another building's room that has no name either" {
  update = "{elm_high.replace(",Not visited", "120,Open")}\n{birch_middle}"
  tab = edit_under_record(each("120", "Closed"), update)
  expect tab.count(css(".dropped li")) == 1
  expect tab.has_text(css(".dropped li"), "S3 Elm High, Cafeteria")
  expect tab.has_text(css(".consequence"), "This keeps 0 of the 1 decision")
  for button in ["Use these lists", "Tie to one site"] { tab.click(button) }
  expect tab.texts(css(".rows .finding")) == ["250", "Not visited"]
  tab.click("Record as not in the plan")
  expect figures(tab) == both_schools and tab.texts(css(".records")) == []
}

test "a room with no name keeps its record and its site when another building is put above it" {
  tab = edit_under_record("120", "{birch_middle}\n{elm_high}")
  expect tab.texts(css(".dropped li")) == []
  expect tab.has_text(css(".consequence"), "This keeps 1 of the 1 decision")
  for button in ["Use these lists", "Record as not in the plan"] { tab.click(button) }
  expect figures(tab) == both_schools and decided_sites(tab).size == 2
  expect tab.is_visible("Change the record on S5")
}

test "a record overrules a meaning that's changed later, and the dialog has no note on its row" {
  tab = open_meant_county()
  record(tab, "S5", "100")
  give_meanings(tab, [("Flood damage", "No meaning")])
  expect figures(tab) == "900 0 0 −100 −360 0 0 0 440" and decided_sites(tab).size == 4
  expect tab.texts(css(".provenance"))
    == ["Planner’s record: 100 (2026-05-02, Team B). The survey had it as not visited."]
  tab.click("Edit the lists")
  tab.type("Meaning of Approved", "No meaning")
  expect tab.texts(css(".survey .remarks b")) == ["Line 2.", "Line 4."]
}

// The page wrote this before it had records, on the day before the visit that's booked.
const earlier_work = `{"lists":{"county":"","plan":"Name,Address,Capacity\nElm School,12 Elm St,200","survey":"Name,Address,Capacity,Status,Survey date\nElm School,12 Elm St,,Closed,2027-03-02"},"ledger":{"entries":[{"row":{"id":"P2","name":"Elm School","room":"","address":"12 Elm St","note":"","finding":{"promised":200}},"role":"counts","site":9},{"row":{"id":"S2","name":"Elm School","room":"","address":"12 Elm St","note":"","finding":"unvisited"},"role":"counts","site":9}],"next_site":10}}`

test "a record on earlier work keeps a booking from becoming a closure" {
  unconfirmed = "200 0 0 0 −200 0 0 0 0"
  first = open_saved_work(earlier_work)
  expect figures(first) == unconfirmed and notes_on_lists(first).size == 1
  record(first, "S2", "Not visited")
  first.close()

  wait(24h * 7)
  tab = open_tab("/")
  expect notes_on_lists(tab) == []
  tab.click("Edit the lists")
  tab.type("County", "Elm County")
  expect tab.texts(css(".consequence")) == ["This keeps 1 of the 1 decision made so far."]
  tab.click("Use these lists")
  expect figures(tab) == unconfirmed and decided_sites(tab) == ["Elm School"]
  expect tab.texts(css(".provenance"))
    == ["Planner’s record: Not visited (2026-05-02, Team B). The survey had it as closed."]
}

test "records, meanings and both dialogs fit a phone, even with long words" {
  set_time_limit(120s)
  long = "Wet".repeat(30)
  tab = open_meant_county()
  tab.resize(320, 700)
  open_record(tab, "S3")
  box = tab.bounding_box(css(".recording"))
  expect box.x >= 0.0 and box.x + box.width <= 320.0
  save_record(tab, "120", who: long)
  open_record(tab, "S3")
  expect not tab.overflows_horizontally(css(".recording"))
  for button in ["Cancel", "Edit the lists"] { tab.click(button) }
  replace_survey(tab, unclear_survey.replace("Flood damage", long).replace("No access", "Locked"))
  expect tab.count(css(".dropped li")) == 1
  expect not tab.overflows_horizontally(css(".lists"))
    and not tab.overflows_horizontally(css(".statuses ul"))
  replace_survey(tab, unclear_survey.replace("Flood damage", long))
  tab.type("Meaning of {long}", "Closed")
  tab.click("Use these lists")
  expect figures(tab) == recorded_figures and decided_sites(tab).size == 4
  tab.click(css(".band.tone-smaller_rooms"))
  expect not tab.overflows_horizontally(css("html"))
}

// No claim covers county.stet, which hands the typed lists to the rules.
test "a survey of over 200,000 characters keeps its decisions and its record" {
  set_time_limit(120s)
  tab = open_meant_county()
  record(tab, "S3", "120")
  tab.click("Edit the lists")
  replace_survey(tab, unclear_survey + "\n".repeat(200_001))
  tab.click("Use these lists")
  expect (tab.stored(:local, "county") else "").size > 200_000
  expect figures(tab) == recorded_figures and decided_sites(tab).size == 4
}

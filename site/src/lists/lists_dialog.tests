import test_tabs { css, open_tab }
import ../helpers { decided_sites, figures, opening_figures, paste_lists, rows_on_desk }

with test_tabs

const plan = "Name,Address,Capacity\nElm High School,12 Elm Street,600\nGrange,4 Oak Rd,90"

const survey =
  "Site\tAddress\tCots\tStatus\nElm HS\t12 Elm St\t310\tOK\nGrange\t4 Oak Rd\t\tclosed?"

test "pasted lists replace the example, and outlast a reload" {
  tab = open_tab("/")
  tab.click("Take P9 out")
  paste_lists(tab, plan, survey)
  expect rows_on_desk(tab) == "P2 S2"
  tab.reload()
  expect tab.texts(css("h1")) == ["The county promises 690 shelter places. The survey found 310."]
  expect figures(tab) == "690 0 0 0 0 0 0 −380 310"
  tab.click("1 note on how the lists were read")
  expect tab.texts(css(".remarks li"))
    == ["Survey, line 3. “closed?” isn’t a clear finding, so it’s read as not visited."]
}

test "a second visit reopens just the site that it changes" {
  tab = open_tab("/")
  paste_lists(tab, plan, survey)
  for _ in 0..2 { tab.click("Tie to one site") }
  expect figures(tab) == "690 0 0 −290 −90 0 0 0 310"
  tab.click("Edit the lists")
  tab.type("County", "Elm County")
  tab.type("The site survey", survey.replace("closed?", "closed"))
  expect tab.has_text(css(".consequence"), "This keeps 1 of the 2 decisions")
  tab.click("Use these lists")
  expect figures(tab) == "690 0 0 −290 0 0 0 −90 310"
  expect tab.has_text(css("h1"), "Elm County promises")
  expect decided_sites(tab) == ["Elm High School"]
}

test "one list isn't enough, Escape keeps it, and Cancel forgets it" {
  tab = open_tab("/")
  tab.click("Paste your lists")
  tab.type("The county plan", plan)
  expect tab.texts(css(".plan p")) == ["2 rows, 690 places. Columns used: Name, Address, Capacity."]
  expect tab.is_disabled("Use these lists")
  tab.press("escape")
  tab.click("Paste your lists")
  expect tab.value("The county plan") == plan
  tab.click("Cancel")
  expect figures(tab) == opening_figures
  tab.click("Paste your lists")
  expect tab.value("The county plan") == ""
}

test "a list can come from a file, if that's text" {
  tab = open_tab("/")
  tab.click("Paste your lists")
  tab.add_file("plan.csv", "text/csv", plan.bytes)
  tab.add_file("old.csv", "text/csv", [0xff, 0xfe, 0xfd])
  tab.type(css(".plan input[type=file]"), "plan.csv")
  tab.type(css(".plan input[type=file]"), "old.csv")
  expect tab.value("The county plan") == plan
  expect tab.is_visible("That file isn’t UTF-8 text. Copy its cells and paste them instead.")
}

test "a half-arranged match isn't applied to lists that another tab has pasted" {
  (first, second) = (open_tab("/"), open_tab("/"))
  first.click("Take P9 out")
  paste_lists(second, plan, survey)
  expect rows_on_desk(first) == "P2 S2"
}

test "an edit keeps what another tab decides while it's being typed" {
  first = open_tab("/")
  paste_lists(first, plan, survey)
  first.click("Edit the lists")
  first.type("The county plan", plan.replace("\nElm", "\nArmory,9 Fort St,70\nElm"))
  second = open_tab("/")
  second.click("Tie to one site")
  expect first.has_text(css(".consequence"), "This keeps 1 of the 1 decision")
  first.click("Use these lists")
  expect figures(second) == "760 0 0 −290 0 0 0 −160 310"
  expect decided_sites(second) == ["Elm High School"]
}

test "naming the county doesn't wipe out a survey that another tab has just corrected" {
  first = open_tab("/")
  paste_lists(first, plan, survey)
  first.click("Edit the lists")
  second = open_tab("/")
  second.click("Edit the lists")
  second.type("The site survey", survey.replace("310", "420"))
  second.click("Use these lists")
  first.type("County", "Elm County")
  first.click("Use these lists")
  expect second.texts(css("h1"))
    == ["Elm County promises 690 shelter places. The survey found 420."]
}

test "of two tabs' edits, neither is lost unless they clash, and then she's warned" {
  set_time_limit(120s)
  fields = [("County", ""), ("The county plan", plan), ("The site survey", survey)]
  (mine, theirs, is_put_aside) = (each(0..3), each(0..3), each(false, true))
  first = open_tab("/")
  paste_lists(first, plan, survey)
  first.click("Edit the lists")
  first.type(fields[mine].0, "{fields[mine].1}1")
  if is_put_aside { first.press("escape") }
  second = open_tab("/")
  second.click("Edit the lists")
  second.type(fields[theirs].0, "{fields[theirs].1}2")
  second.click("Use these lists")

  if is_put_aside { first.click("Edit the lists") }
  expect first.is_visible(css(".clash")) == (mine == theirs)
  first.click("Use these lists")
  second.click("Edit the lists")
  for at, (field, text) in fields {
    expect second.value(field)
      == text + if at == mine { "1" } else if at == theirs { "2" } else { "" }
  }
}

test "a building that has an address isn't a total, however large it is" {
  tab = open_tab("/")
  lists = "Name,Address,Capacity\nOak Hall,5 Oak Ave,90\nTotal Fitness,7 Main St,"
  paste_lists(tab, "{lists}1200", "{lists}1100")
  for _ in 0..2 { tab.click("Tie to one site") }
  expect figures(tab) == "1,290 0 0 −100 0 0 0 0 1,190"
}

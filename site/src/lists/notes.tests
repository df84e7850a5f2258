import test_tabs { css }
import ../helpers { decided_sites, figures, notes_on_lists, open_saved_work }
import ../reading/fixtures { today }

// The page wrote this before it had picks, when it took the cots on hand and believed the closure.
const earlier_work = `{"lists":{"county":"","plan":"Name,Address,Capacity,Cots on hand\nOak Grange,4 Oak Rd,90,10\nTotal,,90,10","survey":"Name,Address,Capacity,Status,Visited\nOak Grange,4 Oak Rd,,Closed,No - road out"},"ledger":{"entries":[{"row":{"id":"P2","name":"Oak Grange","room":"","address":"4 Oak Rd","note":"","finding":{"promised":10}},"role":"counts","site":1},{"row":{"id":"S2","name":"Oak Grange","room":"","address":"4 Oak Rd","note":"","finding":"closed"},"role":"counts","site":1}],"next_site":2}}`

test "earlier work opens as it was, with notes that are true of it, until it's edited"
    with test_tabs {
  tab = open_saved_work(earlier_work)
  expect figures(tab) == "10 −10 0 0 0 0 0 0 0"
  expect decided_sites(tab) == ["Oak Grange"]
  expect notes_on_lists(tab) == [
    "Plan, line 1. Several columns could hold the places, and “Cots on hand” is the one used.",
    "Plan, line 3. It’s a total, so it’s left out.",
    "Survey, line 2. It’s charted as it was saved, but would now be read as “Not visited”. Edit the lists to read it again.",
  ]

  tab.click("Edit the lists")
  expect tab.is_disabled("Use these lists") and tab.count(css(".choices input:checked")) == 0
  for button in ["Capacity", "Use these lists"] { tab.click(button) }
  tab.click(css(".match .primary"))
  expect figures(tab) == "90 0 0 0 −90 0 0 0 0"
}

test "no column is named when the saved rows don't show which was used" {
  survey = "Name,Planned capacity,Usable capacity,Visited\nGrange,90,40,Cancelled"
  saved = Row { id: "S2", name: "Grange", finding: :counted(40) }
  expect notes_on(:survey, Lists { county: "", plan: "", survey }, [saved], today)
      .map(note => note.line)
    == [2]
}

test "a saved list that would now be refused has a note that says so" {
  survey = "Name,Cots\nGrange,90\nCots,Name\n40,Armory"
  expect notes_on(:survey, Lists { county: "", plan: "", survey }, [], today).map(note => note.text)
    == [
      "It’s charted as it was saved, but this list would now be refused. Edit the lists to see why.",
    ]
}

test "earlier work keeps a closure that's beside a booking, and a note points it out"
    with test_tabs {
  tab = open_saved_work(earlier_work.replace("No - road out", "2099-04-03"))
  expect figures(tab) == "10 −10 0 0 0 0 0 0 0"
  expect decided_sites(tab) == ["Oak Grange"]
  expect notes_on_lists(tab).last()
    == "Survey, line 2. It’s charted as it was saved, but would now be read as “Not visited”. Edit the lists to read it again."
}

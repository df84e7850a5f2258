import ../rules/rows { Finding }
import ./fixtures { today }
import ./paste { Reading, read_list }

fn survey(text: Str, status: Str, meaning: Meaning) -> Reading {
  read_list(:survey, text, today, meanings: Map.of([status], it => (status_key(it), meaning)))
}

fn findings_of(reading: Reading) -> List<Finding> { reading.rows.map(row => row.finding) }

test "a meaning reaches its status in any capitals or spacing, and no other status" {
  text =
    "Name,Cots,Status\nA,1,In use\nB,2,IN  USE\nC,3,in\u{a0}use\nD,4,InUse\nE,5,In use?\nF,6,Sold"
  expect findings_of(survey(text, "in use", :open))
    == [:counted(1), :counted(2), :counted(3), :counted(4), :unvisited, :closed]
}

test "a row is read just as if it had the word that its status means" {
  (status, meaning) = (each("Flood damage", "Closed", "OK", "closed?"), each(Meaning.all))
  others = [
    ("Town", "Dunmore"),
    ("Visited", "Yes"),
    ("Visited", "No"),
    ("Survey date", "2099-04-03"),
    ("Visited by", "Nobody"),
    ("Not visited", "X"),
    ("Verified", "No"),
    ("Notes", "Not visited - road out"),
    ("Notes", "A neighbor says so"),
  ]
  for (heading, cell) in others {
    for places in ["", "40", "Sold"] {
      text = "Name,Cots,Status,{heading}\nGrange,{places},STATUS,{cell}"
      meant = survey(text.replace("STATUS", status), status, meaning)
      typed = read_list(:survey, text.replace("STATUS", meaning.word), today)
      expect (meant.rows, meant.remarks) == (typed.rows, typed.remarks)
    }
  }
}

test "a status that says nobody went, or sounds like hearsay, takes no meaning" {
  status = each(
    "No access",
    "Not visited",
    "Closed - not seen",
    "Reportedly closed",
    "Owner says sold",
    "Pending",
    "Scheduled?",
    "Locked - no key",
    "N/A",
    "Skipped",
    "Cancelled",
  )
  expect not can_have_meaning(status)
  for meaning in Meaning.all {
    expect findings_of(survey("Name,Cots,Status\nGrange,40,{status}", status, meaning))
      == [:unvisited]
  }
}

test "a blank status takes no meaning" {
  expect findings_of(survey("Name,Cots,Status\nGrange,40,", "", :closed)) == [:counted(40)]
}

test "a meaning doesn't make one line a repeat of another" {
  text = "Name,Cots,Status\nGrange,40,Open\nGrange,40,Approved"
  expect findings_of(survey(text, "Approved", :open)) == [:counted(40), :counted(40)]
}

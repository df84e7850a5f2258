fn finding(places: Str, status: Str, note: Str = "") -> Finding {
  read_visit(places, status, note).finding
}

test "a number is read as people write it" {
  expect read_places(each("1200", "1,200", " ~1,200 ", "Approx. 1200", "1,200 cots")) == 1200
  expect read_places(each("", "-5", "1.5", "1,20", "200-300", "2 x 40", "2 cots 40", "5551234567"))
    is none
}

test "a promise that can't be read is zero, and is pointed out" {
  expect read_promise("TBD") == Verdict {
    finding: :promised(0),
    doubt: "“TBD” isn’t a number of places, so it promises none.",
  }
}

test "a visit finds a number or a closure" {
  expect finding("80", each("", "OK", "Visited")) == :counted(80)
  expect finding("0", "ok") == :counted(0)
  expect finding(each("", "0", "250"), each("CLOSED", "Demolished.")) == :closed
  expect finding("closed", "") == :closed
  expect finding(each("", "0"), "", note: "Demolished") == :closed
  expect finding("80", "", note: "East wing closed") == :counted(80)
}

test "hearsay, a locked door and a closed road are never closures" {
  status = each(
    "closed?",
    "reported closed",
    "not closed",
    "road closed",
    "closed for lunch",
    "Closed - not visited",
    "locked",
    "No",
  )
  expect finding(each("", "0", "250"), status) == :unvisited
  expect finding(
    "",
    "Closed",
    note: each("Told by phone", "neighbor says so", "Couldn’t get there"),
  ) == :unvisited
  expect finding("not visited", "Closed") == :unvisited
}

test "a number isn't a count if nobody went" {
  expect finding("250", "Not visited") == :unvisited
  expect finding("0", "", note: "no access") == :unvisited
  expect read_visit("", "ok", "").doubt
    == "It has no number of places, so it’s read as not visited."
}

// The claims take these lists as they are, so they're written out again here.
test "each word for a closure is one, but no word for an open or a waiting site is" {
  for word in [
    "Closed", "Permanently closed", "Closed permanently", "Demolished", "Condemned", "Sold",
    "Destroyed", "Torn down", "Decommissioned",
  ] {
    expect [finding("80", word), finding(word, ""), finding("0", "", note: word)] == [:closed; 3]
    expect finding("80", "OK", note: word) == :counted(80)
  }

  expect open_statuses.filter(status => finding("80", status) != :counted(80)) == []
  for word in ["Pending", "Scheduled", "Locked", "Unknown", "TBD", "N/A"] {
    expect finding("80", word) == :unvisited
  }
}

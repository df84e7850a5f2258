import ../rules/ledger { Ledger }
import ../rules/rows { Finding }
import ./fixtures { planned, surveyed }

fn summary(profiles: [Profile]) -> Text {
  [only] = suggest(profiles) else return "not one suggestion"
  roles = only.chosen.map((id, role) => "{id} {role.name}").sorted()
  "{only.confidence.name}: {roles.join(", ")}"
}

test "a school and its rooms are a clear match" {
  campus = [planned(1, "Elm High School"), surveyed(1, "Elm HS Gym"), surveyed(2, "Elm HS Library")]
  expect summary(campus) == "clear: P1 counts, S1 counts, S2 counts"
}

test "the name that the survey doesn't use is the double count, wherever it's listed" {
  campus = [planned(1, "Ayr Consolidated"), planned(2, "Elm High"), surveyed(1, "Elm HS Gym")]
  expect summary(campus) == "needs_a_look: P1 repeat, P2 counts, S1 counts"
  expect suggest(campus)[0].title == "Elm High"
}

test "of two rows for one room, the lower count from a real visit is kept" {
  rooms = [
    planned(1, "Elm High"),
    surveyed(1, "Elm HS Gym", finding: :unvisited),
    surveyed(2, "Elm HS Main Gym", finding: :counted(90)),
    surveyed(3, "Elm High Gymnasium", finding: :counted(70)),
  ]

  expect summary(rooms) == "needs_a_look: P1 counts, S1 repeat, S2 repeat, S3 counts"
}

test "a whole building beside one of its rooms isn't clear" {
  rooms = [planned(1, "Elm High"), surveyed(1, "Elm High"), surveyed(2, "Elm High Gym")]
  expect summary(rooms) == "needs_a_look: P1 counts, S1 counts, S2 counts"
}

test "an annex doesn't share the fate of the building beside it" {
  closure = surveyed(1, each("Elm High", "Elm High Gym"), finding: :closed)
  annex = planned(1, "Elm High Annex")
  expect summary([annex, planned(2, "Elm High"), closure])
    == "needs_a_look: P1 unseen, P2 counts, S1 counts"
  expect summary([annex, closure]) == "needs_a_look: P1 unseen, S1 counts"
}

test "a closed gym doesn't close its school without a look" {
  expect summary([planned(1, "Elm High"), surveyed(1, "Elm High Gym", finding: :closed)])
    == "needs_a_look: P1 counts, S1 counts"
}

test "another kind of school at the same address is raised, but isn't assumed to be a repeat" {
  campus = [
    planned(1, "Elm Junior High"),
    planned(2, "Elm Middle"),
    surveyed(1, "Elm MS", finding: :closed),
  ]
  expect summary(campus) == "needs_a_look: P1 unseen, P2 counts, S1 counts"
}

test "a row with no partner is offered by itself" {
  expect summary([planned(1, "Elks Lodge")]) == "plan_only: P1 counts"
  expect summary([surveyed(1, "Elks Lodge")]) == "survey_only: S1 counts"
}

test "rows that nothing links are doubtful" {
  expect appraise([planned(1, "Elks Lodge"), surveyed(1, "Grange", "5 Oak St")]).confidence
    == :doubtful
}

type Pick = Int where 0 <= it < 6

test "the ledger accepts every suggestion, and then nothing is undecided" (
  picks: List<(Pick, Pick, Finding)>,
) {
  names = ["Elm High", "Elm Middle", "Elm HS Gym", "Elm High Annex", "Oak (was Elm High)", "Grange"]
  addresses = ["", "1 Elm St", "1 Elm Street", "2 Elm St", "1 Oak St", "PO Box 4"]
  var rows = List<Row>()
  for line, (name, address, finding) in picks {
    rows.push(Row { id: "{line}", name: names[name], address: addresses[address], finding })
  }

  var ledger = Ledger(rows)
  for suggestion in suggest(rows.map(row => Profile(row))) { _ = ledger.decide(suggestion.chosen) }
  expect ledger.entries.all(entry => entry.site is not none)
}

test "a count of the whole building takes in its rooms" {
  rooms = [
    planned(1, "Elm High"),
    surveyed(1, "Elm HS Gym"),
    surveyed(2, "Elm HS - Whole building", finding: :counted(400)),
  ]
  expect summary(rooms) == "needs_a_look: P1 counts, S1 repeat, S2 counts"
}

test "a building that's counted whole and by its rooms counts once" (found: List<Finding>, at: u8) {
  whole = each("Whole building", "Entire campus", "All rooms", "Total", "Site total")
  var rooms = List<Profile>()
  for line, finding in found.filter(it => it is not :promised(_)) {
    rooms.push(surveyed(line + 2, "Elm HS Room {line}", finding: finding))
  }

  rooms.insert(Int(at) % (rooms.size + 1), surveyed(1, "Elm HS - {whole}", finding: :counted(400)))
  suggestion = suggest([planned(1, "Elm High")] + rooms)[0]
  expect suggestion.counted() == 400
  expect (suggestion.confidence == :clear) == (rooms.size == 1)

  // A room that nobody saw still leaves the site unconfirmed.
  expect suggestion.rows.all(
    row => row.finding != :unvisited or suggestion.chosen.get(row.id) == :counts
  )
}

test "a closed school isn't a clear match for the church beside it" {
  rows = [planned(1, "St. Mary's Church"), surveyed(1, "St Marys School", finding: :closed)]
  expect suggest(rows)[0].confidence == :needs_a_look
}

test "two halls of a college aren't a double count" {
  (north, south) = ("Gulf College North Hall", "Gulf College South Hall")
  halls = [planned(1, north), planned(2, south), surveyed(1, north), surveyed(2, south)]
  expect suggest(halls).map(it => it.chosen.keys().join(" ")) == ["P1 S1", "P2 S2"]
}

// Within each family, every name is a different building.
const families: List<List<Str>> = [
  ["St. Mary's Church", "St. Mary's School", "St. Mary's Center"],
  ["Sable Fairgrounds Building A", "Sable Fairgrounds Building B", "Sable Fairgrounds Building 12"],
  ["Gulf College North Hall", "Gulf College South Hall", "Gulf College Hall"],
  ["Elm High", "Elm Junior High", "Elm Middle", "Old Elm High"],
]

// Each is an address, and another way to write it.
const addresses_in_town: List<(Str, Str)> = [
  ("100 County Road 1", "100 County Rd. 1"),
  ("100 County Road 12", "100 County Rd 12, Ayr"),
  ("100 Old Post Road", "100 Old Post"),
  ("100 Old Mill Boulevard", "100 OLD MILL BLVD"),
  ("100 Main Street, Port Ellis", "100 Main St, Pt Ellis"),
  ("100 Main Street, Dunmore", "100 Main St., Dunmore, LA 70001"),
]

fn is_clear(profiles: [Profile]) -> Bool { suggest(profiles).any(it => it.confidence == :clear) }

test "a match is clear just when it's the same building at the same address" {
  finding = each(Finding.closed, Finding.counted(80))
  for names in families {
    for name in names {
      for other in names {
        expect is_clear([planned(1, name), surveyed(1, other, finding: finding)]) == (name == other)
      }
    }
  }

  for i, (address, _) in addresses_in_town {
    for j, (_, other) in addresses_in_town {
      expect is_clear([planned(1, "Grange", address), surveyed(1, "Grange", other, finding)])
        == (i == j)
    }
  }
}

test "a closure isn't clear if either name has more to it" {
  (short, long) = ("Gulf College", each("Gulf College Field House", "Gulf College Library"))
  (promised, found) = each((short, long), (long, short))
  expect not is_clear([planned(1, promised), surveyed(1, found, finding: :closed)])
}

test "one survey row isn't a clear match for two neighbors" {
  parish = [planned(1, "St. Mary's Church"), planned(2, "St. Mary's School")]
  expect not is_clear(parish + [surveyed(1, "St. Mary's", finding: :closed)])
}

test "a closed room is named, and its match isn't clear, just when an unvisited one would hide it" (
  first: (Pick, Finding),
  rest: List<(Pick, Finding)>,
) {
  var profiles: List<Profile> = [planned(1, "Elm High")]
  for line, (room, finding) in [first] + rest {
    if finding is not :promised(_) {
      profiles.push(surveyed(line, "Elm High Room {room}", finding: finding))
    }
  }

  suggestion = suggest(profiles)[0]
  rooms = suggestion.rows.filter(row => suggestion.chosen.get(row.id) != :repeat)
  has_unvisited = rooms.any(row => row.finding == :unvisited)
  hidden = rooms.filter(row => has_unvisited and row.finding == :closed)
  warnings = suggestion.reasons.filter(reason => reason.text.contains("site of its own"))
  expect warnings.size == hidden.size
  expect hidden.all(row => warnings.any(it => it.text.starts_with("{row.id} ({row.title()})")))
  expect hidden.is_empty() or suggestion.confidence == :needs_a_look
}

test "of a campus's rooms, only a closed one beside an unvisited one keeps it from being clear" {
  findings = [Finding.counted(80), Finding.closed, Finding.unvisited]
  found = [findings[each(0..3)], findings[each(0..3)], findings[each(0..3)]]
  var campus = List<Profile>()
  for line, room in ["Elm High Gym", "Elm High Cafeteria", "Elm High Library"] {
    campus.extend([planned(line, room), surveyed(line, room, finding: found[line])])
  }

  expect is_clear(campus) == not (found.has(:closed) and found.has(:unvisited))
}

test "a hidden closure is named in a match that's doubtful or only in the survey, too" {
  rooms = [
    surveyed(1, "Elm High Gym", finding: :closed),
    surveyed(2, "Elm High Library", finding: :unvisited),
  ]
  (others, label): (List<Profile>, Confidence) =
    each(([], :survey_only), ([planned(1, "Grange", "5 Oak St")], :doubtful))
  suggestion = appraise(others + rooms)
  expect suggestion.confidence == label
  expect suggestion.reasons.any(
    it => it.is_doubt and it.text.starts_with("S1 (Elm High Gym) was found closed")
  )
}

test "a row is named, and its match isn't clear, just when it could be the total of the others" (
  drawn: [(Pick, Pick); 5],
  count: Pick,
) {
  var profiles: List<Profile> = [planned(1, "Elm High")], marks = Match()
  for line, (places, kind) in drawn[..count] {
    finding: Finding = if kind == 5 { :unvisited } else { :counted(places) }
    profiles.push(surveyed(line, "Elm High Room {line}", finding: finding))
    if kind == 4 { marks["S{line}"] = :repeat }
  }

  suggestion = appraise(profiles, marks: marks)
  rooms = suggestion.rows.filter(row => row.counted() > 0 and not marks.has(row.id))
  totals = rooms.filter(row => {
    others = rooms.filter(other => other.id != row.id)
    others.size >= 2 and others.sum(other => other.counted()) == row.counted()
  })

  doubts = suggestion.reasons.filter(reason => reason.is_doubt)
  expect doubts.map(reason => "{reason.text.cut(' ').0}") == totals.map(row => row.id)
  expect count == 0 or (suggestion.confidence == :clear) == totals.is_empty()
  expect suggestion.chosen.all((id, role) => role == (marks.get(id) else :counts))
}

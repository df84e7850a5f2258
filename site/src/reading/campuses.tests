// Lists that give a campus room by room.
import ../matching/profile { Profile }
import ../matching/suggestions { suggest }
import ../rules/ledger { Match }
import ../rules/row_ids { Source }
import ../rules/rows { Row }
import ./fixtures { today }
import ./paste { read_list }

fn places(source: Source, lines: [Text]) -> List<(Text, Int)> {
  read_list(source, "Name,Room,Address,Cots\n{lines.join("\n")}", today).rows
    .map(row => ("{row.title()} at {row.address}", row.promised() + row.counted()))
}

test "a campus that's pasted twice doesn't lend its rooms to the building above" {
  campus: List<Text> = ["Elm HS,Gym,1 Elm St,300", ",Cafeteria,,100"]
  expect places(:survey, campus + ["Grange,,4 Oak Rd,50"] + campus) == [
    ("Elm HS, Gym at 1 Elm St", 300),
    ("Elm HS, Cafeteria at 1 Elm St", 100),
    ("Grange at 4 Oak Rd", 50),
  ]
}

// With so few, campuses often come twice, or share a name.
type Few = Int where 0 <= it < 3
type Campus { name: Few, street: Few, more_rooms: Few }

fn Campus.lines(self) -> List<Text> {
  ["Elm {@name},Room 0,{@street} Oak Rd,40"] + List.filled_by(@more_rooms, i => ",Room {i + 1},,40")
}

fn Campus.rooms(self) -> List<(Text, Int)> {
  List.filled_by(@more_rooms + 1, i => ("Elm {@name}, Room {i} at {@street} Oak Rd", 40))
}

test "the survey counts each room once, at its own campus" (first: Campus, rest: List<Campus>) {
  campuses = [first] + rest
  var rooms = List<(Text, Int)>()
  for room in campuses.flat_map(campus => campus.rooms()) {
    if not rooms.has(room) { rooms.push(room) }
  }

  expect places(:survey, campuses.flat_map(campus => campus.lines())) == rooms
}

test "a campus's total isn't another of its rooms" (source: Source) {
  lines: List<Text> = [
    "Elm HS,Gym,1 Elm St,300",
    "Elm HS,Cafeteria,1 Elm St,100",
    "Elm HS,Total,1 Elm St,400",
  ]
  expect places(source, lines).map(room => room.1) == [300, 100]
}

test "no total changes the rows, however it's written" (
  source: Source,
  first: (Campus, u8),
  rest: List<(Campus, u8)>,
) {
  var plain = List<Text>(), totaled = List<Text>()
  for (campus, form) in [first] + rest {
    (name, address) = ("Elm {campus.name}", "{campus.street} Oak Rd")
    totals: List<Text> = [
      "{name},Total,{address}", "{name},SUBTOTAL,", "{name} total,,{address}", "{name} - Total,,",
      ",Campus total,", ",Sub-total,", ",,Total cots", "Total,,-", "County total,,3 sites", "Sum,,",
    ]
    plain.append(campus.lines())
    totaled.append(campus.lines())
    totaled.push("{totals[Int(form) % totals.size]},{campus.rooms().sum(room => room.1)}")
  }

  expect places(source, totaled) == places(source, plain)
}

test "a campus's total stays if it has places that its rooms don't" (source: Source) {
  above = each(
    "Grange,,1 Elm St,400",
    "Elm HS,Gym,1 Elm St,",
    "Elm HS,Gym,1 Elm St,399",
    "Elm HS,Gym,9 Ash St,400",
  )
  expect places(source, [above, "Elm HS,Total,1 Elm St,400"])[1].1 == 400
}

test "a line with an address is left out just when its own rooms above have all of its places" (
  source: Source,
  others: List<(Few, Few, u16)>,
  above: u8,
  excess: Few,
) {
  rooms = List.filled_by(
    others.size,
    i => "Elm {others[i].0},Room {i},{others[i].1} Oak Rd,{others[i].2}",
  )
  at = Int(above) % (min(rooms.size, 15) + 1)
  own = others[..at].sum(((name, street, cots)) => if name == 0 and street == 0 {
    Int(cots)
  } else {
    0
  })

  cots = max(own + excess - 1, 1)
  (title, is_elm) = each(("Elm 0,Total", true), ("Elm 0 total,", true), ("Total Fitness,", false))
  rows = places(source, rooms[..at] + ["{title},0 Oak Rd,{cots}"] + rooms[at..])
  expect rows.size == rooms.size + Int(not is_elm or cots > own)
}

type Word = Int where 0 <= it < 4

test "a room with a word for a total anywhere in it is read and offered as Total is" (
  source: Source,
  words: (Word, Word, Word),
  is_named: Bool,
  has_address: Bool,
  position: Few,
  excess: Few,
) {
  room = ["", "Shelter ", "Elm HS ", "(2 rooms) "][words.0]
    + ["Total", "TOTALS", "sub-total", "Sum"][words.1]
    + ["", " places", " (2 rooms)", ": usable gym"][words.2]
  var lines: List<Text> = ["Elm HS,Gym,1 Elm St,300", "Elm HS,Cafeteria,1 Elm St,100"]
  (name, address) =
    (if is_named { "Elm HS" } else { "" }, if has_address { "1 Elm St" } else { "" })
  lines.insert(position, "{name},ROOM,{address},{399 + excess}")
  text = "Name,Room,Address,Cots\n{lines.join("\n")}"
  (worded, plain) = (
    read_list(source, text.replace("ROOM", room), today),
    read_list(source, text.replace("ROOM", "Total"), today),
  )
  expect worded.remarks == plain.remarks and offers(worded.rows) == offers(plain.rows)
}

fn offers(rows: [Row]) -> List<Match> {
  suggest(rows.map(row => Profile(row))).map(suggestion => suggestion.chosen)
}

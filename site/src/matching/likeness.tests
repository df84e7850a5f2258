import ../rules/rows { Row }

fn at(name: Str, address: Str = "", note: Str = "") -> Profile {
  Profile(Row { id: "P1", name, address, note, finding: :promised(1) })
}

test "abbreviations, rooms and towns don't hide a match" {
  school = at("Harbor High School", "410 North Bay Road, Ayr")
  other = at(
    each("HARBOR H.S.", "Harbor HS Gym", "Harbor High - Caf.", "Harbor High (old gym)"),
    "410 N. Bay Rd",
  )
  expect clue_between(school, other) == :name_and_address
}

test "a room is found in the name or beside it" {
  expect at("Harbor HS Aux Gymnasium").room == ["auxiliary", "gym"]
  expect at("Fairgrounds - Hall B").room == ["b", "hall"]
  expect at("Bayview Academy (was Dock Street)").room == []
  expect at("").name == []
}

test "one slip of the keys is forgiven" {
  other = at(each("Whitcombe Elem", "Whitcmob Elem", "Whitcamb Elem", "Witcomb Elem"), "9 Oak St")
  expect clue_between(at("Whitcomb Elementary", "9 Oak Street"), other) == :similar_name_and_address
}

test "an old name is found in a note or in brackets" {
  earlier = at("Dock Street School", "1 Dock St")
  expect clue_between(earlier, at("Bayview Academy", note: "new roof; formerly Dock Street Sch."))
    == :old_name
  expect clue_between(at("Bayview Academy (was Dock Street)"), earlier) == :old_name
  expect clue_between(earlier, at("Bayview Academy", "1 Dock Street")) == :address_only
}

test "lookalikes are weak at best" {
  expect clue_between(at("First Baptist", "1 Elm St"), at("1st Baptist Church", "70 Oak St"))
    == :name_elsewhere
  expect clue_between(at("Harbor High", "1 Elm St"), at("Harbor Middle", "1 Elm St"))
    == :shared_grounds
  expect clue_between(at("Harbor High"), at("Harbor Middle")) is none
  expect clue_between(at("Elm Community Center"), at("Oak Community Center")) is none
  expect clue_between(at("Port Ellis Library"), at("Port Ellis Armory")) is none
  expect clue_between(at("Grange", "10 N Main St"), at("Elks Lodge", "10 S Main St")) is none
}

test "any two rows can be compared" (a: Row, b: Row) { _ = clue_between(Profile(a), Profile(b)) }

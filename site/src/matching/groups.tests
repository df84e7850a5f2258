import ./fixtures { planned, surveyed }

fn ids(profiles: [Profile]) -> List<Text> {
  gather(profiles).map(group => group.members.map(member => member.row.id).sorted().join(" "))
}

test "a campus gathers its rooms and its old name" {
  campus = [
    planned(1, "Harbor High School", "410 Bay Rd"),
    planned(2, "Elks Lodge", "7 Oak St"),
    planned(3, "Ayr Consolidated", "410 Bay Road"),
    surveyed(1, "Harbor HS Gym", "410 Bay Rd"),
    surveyed(2, "Harbor HS Cafeteria", ""),
  ]

  expect ids(campus) == ["P1 P3 S1 S2", "P2"]
}

test "a namesake across town is only offered to a row that has nothing better" {
  (here, there) =
    (planned(1, "First Baptist", "1 Elm St"), planned(2, "First Baptist", "70 Oak St"))
  visit = surveyed(1, "First Baptist", "70 Oak St")
  expect ids([here, there, visit]) == ["P1", "P2 S1"]
  expect ids([here, visit]) == ["P1 S1"]
}

test "two matched neighbors at one address stay apart" {
  neighbors = [
    planned(1, "Ayr Library", "1 Civic Plaza"),
    planned(2, "Elks Lodge", "1 Civic Plaza"),
    surveyed(1, "Elks Lodge", "1 Civic Plaza"),
    surveyed(2, "Ayr Library", "1 Civic Plaza"),
  ]

  expect ids(neighbors) == ["P1 S2", "P2 S1"]
}

type Pick = Int where 0 <= it < 4

test "every row is in exactly one group" (picks: List<(Bool, Pick, Pick)>) {
  names = ["Elm High", "Elm Middle", "Elm HS Gym", "Oak (was Elm High)"]
  addresses = ["", "1 Elm St", "2 Elm St", "1 Oak St"]
  var profiles = List<Profile>()
  for line, (is_plan, name, address) in picks {
    profiles.push(
      if is_plan {
        planned(line, names[name], addresses[address])
      } else {
        surveyed(line, names[name], addresses[address])
      }
    )
  }

  gathered = gather(profiles).flat_map(group => group.members)
  expect gathered.sorted_by(it => it.row.id) == profiles.sorted_by(it => it.row.id)
}

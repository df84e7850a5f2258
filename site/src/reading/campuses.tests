// Lists that give a campus room by room.
import ./paste { Source, read_list }

fn places(source: Source, lines: [Text]) -> List<(Text, Int)> {
  read_list(source, "Name,Room,Address,Cots\n{lines.join("\n")}").rows
    .map(row => ("{row.title()} at {row.address}", row.promised() + row.counted()))
}

test "a campus that's pasted twice doesn't lend its rooms to the building above" {
  campus: List<Text> = ["Elm HS,Gym,1 Elm St,300", ",Cafeteria,,100"]
  expect places(:survey, campus + ["Grange,,4 Oak Rd,50"] + campus) == [
    ("Elm HS, Gym at 1 Elm St", 300),
    ("Elm HS, Cafeteria at 1 Elm St", 100),
    ("Grange at 4 Oak Rd", 50),
  ]
}

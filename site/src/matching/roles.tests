import ./fixtures { planned, surveyed }

test "a building's mark goes only for a survey row of its own, and not for its neighbor's" {
  (neighbor, marked, arrival, stays) = each(
    ("Elm High", "Oak Hall", "Elm High", true),
    ("Elm High Gym", "Oak Hall", "Elm High", true),
    ("Elm High Gym", "Oak Hall Gym", "Elm High Gym", true),
    ("Elm High", "Elm Middle", "Elm High", true),
    ("Elm High Gym", "Elm High Annex", "Elm High", true),
    ("Elm High", "Oak Hall", "Oak Hall", false),
    ("Elm High Annex", "Elm High", "Elm HS", false),
    ("Elm High Gym", "Dock Academy Cafeteria", "Elm High Cafeteria", false),
  )
  marks = Map.of(["P2"], id => ("{id}", Role.unseen))
  plan = [planned(1, neighbor), planned(2, marked)]
  expect marks_on_joining(marks, plan, [surveyed(1, arrival)]).has("P2") == stays
}

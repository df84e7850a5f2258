import json
import ./fixtures { decided, survey_of, with_meaning }

test "two tabs' meanings are merged status by status" {
  lists = decided(survey_of(["Oak,,,40,OK,Yes"])).lists
  base = with_meaning(with_meaning(lists, "a", :open), "b", :open)
  var mine = with_meaning(base, "c", :closed)
  mine.meanings.swap_remove("a")
  merged = mine.applied_to(with_meaning(with_meaning(base, "b", :closed), "d", :open), base)
  expect merged.meanings.map((status, meaning) => "{status} {meaning.word}").sorted()
    == ["b Closed", "c Closed", "d Open"]
}

test "the picks are saved under the names that they've always had" {
  saved = `{"county":"C","plan":"P","survey":"S","plan_pick":"Cots","survey_pick":"Beds","status_pick":{"no_column":["Pool"]},"meanings":{}}`
  lists = json.decode<Lists>(saved)
  expect lists.plan_picks == Picks { places: "Cots" }
  expect lists.survey_picks == Picks { places: "Beds", status: :no_column(["Pool"]) }
  expect json.encode(lists) == saved
}

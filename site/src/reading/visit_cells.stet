// What a cell says about a visit. What a heading asks about one is in visit_headings.stet.
import time { Date }
import ./dates { read_date }
import ./words { first_clause, is_one_of, words_of }

const plain_yeses: List<Str> = [
  "yes", "y", "x", "true", "1", "done", "complete", "completed", "visited", "revisited", "surveyed",
  "inspected", "✓", "✔", "✔\u{fe0f}", "☑", "☑\u{fe0f}", "✅",
]

pub fn shows_visit(cell: Str, today: Date) -> Bool {
  // A day that's still to come is only a booking, and any other is a visit.
  claim if read_date(cell) is some(:with_year(day)) {
    result == ((day.year, day.month, day.day) <= (today.year, today.month, today.day))
  }

  not is_booking(cell, today) and (is_one_of(cell, plain_yeses) or read_date(cell) is not none)
}

pub fn is_booking(cell: Str, today: Date) -> Bool {
  read_date(cell) is some(:with_year(day)) and day > today
}

const outright_denials: List<Str> = [
  "not visited", "not yet visited", "not been visited", "not yet been visited", "never visited",
  "never been visited", "wasnt visited", "hasnt been visited", "unvisited", "nobody visited",
  "not surveyed", "not yet surveyed", "not been surveyed", "never surveyed", "wasnt surveyed",
  "hasnt been surveyed", "no visit", "no site visit", "did not visit", "didnt visit",
  "could not visit", "couldnt visit", "unable to visit", "visit cancelled", "visit canceled",
  "visit postponed",
]

// The rest of these are as often said of one part of a building.
pub const no_visit_phrases: List<Str> = outright_denials + [
  "not inspected",
  "not yet inspected",
  "not been inspected",
  "never inspected",
  "wasnt inspected",
  "hasnt been inspected",
  "not seen",
  "no access",
  "no answer",
  "by phone",
  "unconfirmed",
  "unverified",
]

// "Has not been visited - road out" does, but "Kitchen not visited" doesn't.
pub fn denies_outright(cell: Str) -> Bool {
  words =
    words_of(first_clause(cell)).filter(word => word is not "site" | "building" | "has" | "was")
  outright_denials.has(words.join(" "))
}

// Under a heading such as "Not visited", anything but a blank or a plain no says that nobody went.
pub fn is_marked(cell: Str) -> Bool {
  // A dash has no words, and is as good as a blank. A star has none either, but is a mark.
  not is_one_of(cell, ["", "no", "n", "false", "0", "none", "n a", "na", "☐", "visited"])
    or cell == "*"
}

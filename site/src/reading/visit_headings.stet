// What a heading asks about a visit. What a cell says about one is in visit_cells.stet.
import ./visit_cells { no_visit_phrases }
import ./words { mentions, with_spaces, without_hint, words_of }

// The first of these outranks the others.
type Question = whether | what_day | what_time

// The best words come first, in case several headings ask the same question.
const visit_words: List<Str> = [
  "visited", "inspected", "surveyed", "visit", "assessed", "survey", "inspection", "assessment",
]

// These are as often said of other things, as in "Generator on site" and "ADA verified".
const presence_words: List<Str> = ["seen", "on site", "onsite", "walkthrough", "walk through"]
const sign_off_words: List<Str> = ["verified", "confirmed", "checked"]

const absence_phrases: List<Str> = [
  "unseen", "never seen", "not yet seen", "not on site", "not onsite", "no walkthrough",
  "no walk through",
]

const day_words: List<Str> = ["date", "dates", "day", "when", "last", "latest", "recent"]
const time_words: List<Str> = ["time", "timestamp"]

const done_words: List<Str> = [
  "done", "made", "complete", "completed", "completion", "conducted", "performed", "status",
]

const subject_words: List<Str> = [
  "site", "building", "facility", "shelter", "school", "location", "room", "field", "person",
]

const filler_words: List<Str> = subject_words + [
  "on", "onsite", "in", "actual", "actually", "physical", "physically", "was", "has", "been", "yet",
  "of", "and", "the", "it", "or", "not", "most", "this", "spring", "summer", "fall", "winter",
  "yes", "no", "y", "n", "did", "you", "we", "anyone", "mm", "dd", "yy", "yyyy",
]

const known_words: List<Str> = visit_words + day_words + time_words + done_words + filler_words
const who_words: List<Str> = ["by", "who", "with", "team", "initials", "name"]

// As in "Rooms visited" and "Reason not visited".
const other_questions: List<Str> = ["rooms", "area", "areas", "times", "number", "not", "reason"]

pub fn is_about_later_visit(heading: Str) -> Bool {
  mentions(without_hint(heading), ["next", "needed", "required", "to be", "follow up", "followup"])
}

// "Not visited" and "If not visited, why?" do, but "Kitchen not visited" is about something else.
pub fn asks_the_opposite(heading: Str) -> Bool {
  padded = padded_words(heading)
  phrase = (no_visit_phrases + absence_phrases).first_where(it => padded.contains(" {it} "))
    else return false
  words_of(padded.replace(" {phrase} ", " "))
    .all(word => filler_words.has(word) or word is "reason" | "why" | "if" | "for")
}

// How good a visit column the heading makes, with the best lowest, or none if it makes none. That
// goes by its question, and then by its word. Those such as "Seen" follow all of the `visit_words`.
pub fn rank_as_visit(heading: Str) -> (Int, Size)? {
  question =
    question_in(heading) else return (Int(try presence_question_in(heading)), visit_words.size)
  word = visit_words.find_where(it => mentions(with_spaces(heading), [it]))
    else panic("it asks about a visit")
  (Int(question), word)
}

// Returns none unless the heading asks whether or when someone went.
fn question_in(written: Str) -> Question? {
  heading = with_spaces(written)
  if not mentions(heading, visit_words) or heading.has('#') { return none }
  if asks_the_opposite(heading) or is_about_later_visit(heading) { return none }

  words = words_of(without_hint(heading))
  is_yes_or_no = mentions(heading, ["yes", "y n", "or not", "visited not"])
  is_other = mentions(heading, who_words) or words.any(word => other_questions.has(word))
  if is_other and not is_yes_or_no and words.first() != "date" { return none }

  // "Next visit", "Fire inspection date" and "Kitchen inspected" are about something else.
  if not words.has("visited") and not words.all(is_known) { return none }
  if when_asked(heading) is some(question) { return question }

  // "Survey" alone may say which survey it was.
  is_noun = mentions(heading, ["survey", "inspection", "assessment"]) and not words.has("visited")
  is_asked = is_yes_or_no or heading.has('?') or mentions(heading, done_words)
  if is_noun and not is_asked { none } else { :whether }
}

// Like `question_in`, for a heading such as "Seen?" or "Walkthrough date".
fn presence_question_in(written: Str) -> Question? {
  heading = with_spaces(written)
  if not is_made_of(heading, presence_words) or mentions(heading, who_words) { return none }
  when_asked(heading) else :whether
}

// "Seen by" does, but "On-site contact" doesn't.
pub fn asks_who_was_present(heading: Str) -> Bool {
  who: List<Str> = ["by", "who", "team", "initials", "surveyor", "inspector"]
  mentions(with_spaces(heading), who) and is_made_of(heading, presence_words, others: who)
}

// "Verified" and "Date checked" may have been filled in at the office. "Checked by" holds a name.
pub fn is_sign_off(written: Str) -> Bool {
  heading = with_spaces(written)
  is_made_of(heading, sign_off_words, others: presence_words + ["closed", "closure", "finding"])
    and not mentions(heading, who_words)
}

fn when_asked(heading: Str) -> Question? {
  if mentions(heading, day_words) or padded_words(heading).ends_with(" on ") { return :what_day }
  if mentions(heading, time_words) { :what_time } else { none }
}

// Whether the heading has one of the phrases, doesn't deny it, and has no other subject. It may
// have the `others` too.
fn is_made_of(heading: Str, phrases: [Str], others: [Str] = []) -> Bool {
  var rest = padded_words(heading)
  if not mentions(rest, phrases) or heading.has('#') { return false }

  // "Building seen" asks about a visit, but "Confirmed shelter" and "Shelter on site" don't.
  for subject in subject_words {
    if phrases.any(phrase => rest.contains(" {phrase} {subject} ")) { return false }
    if mentions(rest, ["{subject} on site", "{subject} onsite"]) { return false }
  }

  for phrase in phrases { rest = rest.replace(" {phrase} not {phrase} ", " ") }
  for phrase in phrases + others + ["or not", "yes no", "yes or no", "were", "is", "at"] {
    rest = rest.replace(" {phrase} ", " ")
  }

  words_of(rest).all(word => is_known(word) and word is not "no" | "not")
}

fn is_known(word: Str) -> Bool { known_words.has(word) or word.parse_digits(10) is not none }

fn padded_words(heading: Str) -> Text {
  " {words_of(without_hint(with_spaces(heading))).join(" ")} "
}

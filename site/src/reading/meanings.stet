// What the planner says that the survey's statuses mean.
import json { Json }
import unicode
import ./status_words { casts_doubt, tells_of_no_visit }

pub table Meaning | word: Str {
  open            | "Open"
  closed          | "Closed"
  unvisited       | "Not visited"
}

pub Meaning is Json

// Each is under its status's `status_key`.
pub type Meanings = Map<Text, Meaning>

// Statuses that differ only in capitals or spacing have the same key.
pub fn status_key(status: Str) -> Text {
  var key = ""
  for letter in unicode.name_key(status).chars {
    if not letter.is_space() { key.push_char(letter) }
  }

  key
}

pub fn can_have_meaning(status: Str) -> Bool {
  not status.is_blank() and not tells_of_no_visit(status)
}

// The status that a line is read as having.
pub fn as_meant(status: Str, meanings: Meanings) -> Text {
  claim result
    == if can_have_meaning(status) and meanings.get(status_key(status)) is some(meaning) {
      meaning.word
    } else {
      status
    }

  // A meaning is no visit, whatever was saved.
  claim if status.is_blank() or casts_doubt(status) { result == status }

  if meanings.get(status_key(status)) is some(meaning) and can_have_meaning(status) {
    meaning.word
  } else {
    status
  }
}

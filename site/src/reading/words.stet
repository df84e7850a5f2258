import text_search

// Splits text into words, without case, accents or punctuation. "St. Brigid's" is "st" and
// "brigids", and "H.S." is "hs".
pub fn words_of(text: Str) -> List<Text> {
  var spaced = ""
  for letter in text_search.fold(text).chars {
    match letter {
      '.' | '\'' | '’' => {}
      '–' | '—' | '“' | '”' | '\u{a0}' => spaced.push(' ')
      'a'..='z' | '0'..='9' => spaced.push_char(letter)
      else => spaced.push_char(if letter > '~' { letter } else { ' ' })
    }
  }

  spaced.words().list().map(word => "{word}")
}

// A database writes "Date visited" as "DateVisited".
pub fn with_spaces(heading: Str) -> Text {
  var spaced = "", last: Char = ' '
  for letter in heading.chars {
    if last is 'a'..='z' and letter is 'A'..='Z' { spaced.push(' ') }
    spaced.push_char(letter)
    last = letter
  }

  spaced
}

// What comes after a bracket or a question mark is a hint, such as "(leave blank if not)".
pub fn without_hint(heading: Str) -> Str { heading.cut('(').0.cut('?').0 }

// What a cell says before it gives a reason, as "No - road out" does.
pub fn first_clause(cell: Str) -> Str {
  var clause = cell
  for mark in [" - ", "–", "—", ",", ";", "("] { clause = clause.cut_text(mark).0 }
  clause
}

// Whether any of the phrases is in the text, as whole words.
pub fn mentions(text: Str, phrases: [Str]) -> Bool {
  padded = " {words_of(text).join(" ")} "
  phrases.any(phrase => padded.contains(" {phrase} "))
}

// Whether the whole text is one of the phrases, and isn't put as a question.
pub fn is_one_of(text: Str, phrases: [Str]) -> Bool {
  not text.has('?') and phrases.has(words_of(text).join(" "))
}

expect words_of(" St. Brigid’s H.S.–CAFÉ #2").join("|") == "st|brigids|hs|cafe|2"
expect mentions("Not-visited", ["not visited"]) and not mentions("enclosed", ["closed"])

// Tells a date, as people and spreadsheets write one, from anything else.
import time { Date }

const months: List<Str> = [
  "january", "february", "march", "april", "may", "june", "july", "august", "september", "october",
  "november", "december",
]

const weekdays: List<Str> = [
  "monday", "tuesday", "wednesday", "thursday", "friday", "saturday", "sunday",
]

const zones: List<Str> = ["z", "utc", "gmt", "est", "edt", "cst", "cdt", "mst", "mdt", "pst", "pdt"]
const leap_year = "2000"
const this_century = 2000

pub type WrittenDate = with_year(Date) | without_year

// Returns none unless the text is just a day and a month, with or without a year or a time.
pub fn read_date(text: Str) -> WrittenDate? {
  tokens = tokens_of(text.lower_ascii().replace("a.m", "am").replace("p.m", "pm"))
  after_hour = tokens.find_where(token => token is ":" | "am" | "pm") else return read_day(tokens)
  if after_hour == 0 { return none }
  (day, clock) = (tokens[..after_hour - 1], tokens[after_hour - 1..])
  if not is_time(clock) { return none }
  read_day(if day.last() is some("at" | "t") { day[..day.size - 1] } else { day })
}

// Splits text into numbers, words and single marks. It drops spaces, commas and a period that
// follows a word or ends the text.
fn tokens_of(text: Str) -> List<Text> {
  var spaced = "", last: Char = ' '
  for letter in (text.strip_suffix(".") else text).chars {
    is_after_word = last is 'a'..='z'
    if not (is_after_word and letter is 'a'..='z') and not (last.is_digit() and letter.is_digit()) {
      spaced.push(' ')
    }

    if letter is not ',' | '\u{a0}' | '\u{202f}' and not (letter == '.' and is_after_word) {
      spaced.push_char(letter)
    }

    last = letter
  }

  spaced.words().list().map(token => "{token}")
}

fn read_day(tokens: [Text]) -> WrittenDate? {
  var marks = List<Text>(), parts = List<Text>()
  for at, token in tokens {
    if is_ornament(tokens, at) { continue }
    if token is "/" | "-" | "." { marks.push(token) } else { parts.push(token) }
  }

  // "4/3-14" and "April 3-14" are ranges.
  is_joined = marks.size == parts.size - 1 and marks.all(mark => mark == marks[0])
  is_spelled = marks.is_empty() and parts.any(part => find_name(part, months) is not none)
  if not is_joined and not is_spelled { return none }

  // Where day and month could be either way round, the month is first.
  match parts {
    [a, b] if date_of(leap_year, a, b) is not none or date_of(leap_year, b, a) is not none =>
      :without_year
    [a, b, c] if date_of(c, a, b) is some(date) => :with_year(date)
    [a, b, c] if date_of(c, b, a) is some(date) => :with_year(date)
    [a, b, c] if a.size == 4 => :with_year(try date_of(a, b, c))
    else => none
  }
}

// The extra words in "Friday, 3rd of April", each of which has to be in its place.
fn is_ornament(tokens: [Text], at: Size) -> Bool {
  match tokens[at] {
    "st" | "nd" | "rd" | "th" => at > 0 and is_below(tokens[at - 1], 32)
    "of" => at > 0 and tokens.get(at + 1) is some(next) and find_name(next, months) is not none
    else => at == 0 and find_name(tokens[at], weekdays) is not none
  }
}

fn date_of(year: Str, month: Str, day: Str) -> Date? {
  if year.size is not 2 | 4 { return none }
  year_number = (try year.parse_digits(10)) + if year.size == 2 { this_century } else { 0 }
  month_number = find_name(month, months) else try month.parse_digits(10)
  Date.of(year_number, month_number, try day.parse_digits(10))
}

// Counts from 1. A name may be cut short, as in "apr" or "thurs".
fn find_name(word: Str, names: [Str]) -> Int? {
  if word.size < 3 { none } else { (try names.find_where(name => name.starts_with(word))) + 1 }
}

// From "2 pm" to "14:00:00.000-05:00".
fn is_time(tokens: [Text]) -> Bool {
  var rest = tokens[1..]
  while rest is [":", count, ..] and is_below(count, 60) { rest = rest[2..] }
  if rest is [".", fraction, ..] and fraction.parse_digits(10) is not none { rest = rest[2..] }
  if rest is ["am" | "pm", ..] { rest = rest[1..] }
  if rest is [zone, ..] and zones.has(zone) { rest = rest[1..] }
  is_offset = match rest {
    ["+" | "-", hours, ":", minutes] =>
      hours.size == 2 and is_below(hours, 15) and is_below(minutes, 60)
    ["+" | "-", offset] => is_below(offset, 1500)
    else => false
  }

  is_below(tokens[0], 24) and (rest.is_empty() or is_offset)
}

fn is_below(token: Str, limit: Int) -> Bool {
  token.parse_digits(10) is some(number) and number < limit
}

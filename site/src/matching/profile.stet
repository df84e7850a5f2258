// Boils a row down to what it can be recognized by, however it was typed.
import ../reading/totals { means_the_whole, mentions_total }
import ../reading/words { words_of }
import ../rules/rows { Row }

pub data Address { number: Text, street: Text, rest: List<Text> }

pub type Kind = school | church | center

pub data Profile {
  row: Row,
  name: List<Text>,
  kind: Kind?,
  old_name: List<Text>,
  room: List<Text>,
  // The row says that it's for all of the rooms together.
  is_whole: Bool,
  address: Address?,
}

table spelled_out(word: Str) -> Str? {
  "hs"                           => "high"
  "ms"                           => "middle"
  "es" or "elem"                 => "elementary"
  "rec"                          => "recreation"
  "comm" or "cmty"               => "community"
  "umc"                          => "methodist"
  "natl"                         => "national"
  "mem"                          => "memorial"
  "sr"                           => "senior"
  "st"                           => "saint"
  "mt"                           => "mount"
  "pt"                           => "point"
  "1st"                          => "first"
  "gymnasium"                    => "gym"
  "caf" or "cafe" or "lunchroom" => "cafeteria"
  "aux"                          => "auxiliary"
  "bldg"                         => "building"
  "rm"                           => "room"
  else                           => none
}

// These are often left off, so they aren't part of a name. But a church isn't its school.
table kind_of(word: Str) -> Kind? {
  "school" or "sch"             => :school
  "church" or "ch"              => :church
  "center" or "centre" or "ctr" => :center
  else                          => none
}

const filler_words: List<Str> = ["the", "main", "of", "and", "at", "united", "county", "co", "post"]

// In "Harbor High Gym", the building's name ends where one of these comes.
const room_words: List<Str> = [
  "gym", "cafeteria", "annex", "auditorium", "auxiliary", "commons", "basement", "fellowship",
  "exhibit", "multipurpose", "room", "wing",
]

pub const school_levels: List<Str> = ["elementary", "middle", "high"]

const old_name_words: List<Str> = ["formerly", "former", "was", "fka", "aka", "renamed", "now"]

const directions: List<Str> = ["n", "s", "e", "w", "north", "south", "east", "west"]

pub fn Profile.new(row: Row) -> Profile {
  (before, aside) = split_aside(row.name)
  words = key_words(before)
  room_at = room_start(words)

  // A media center is a room.
  kind = words_of(before)
    .filter_map(word => kind_of(word))
    .first_where(it => it != :center or room_at == words.size)
  renamed = old_name_in(aside)
  room =
    words[room_at..] + key_words(if renamed.is_empty() { "{aside} {row.room}" } else { row.room })
  is_whole = means_the_whole(room) or mentions_total(room.join(" "))
  Profile {
    row,
    name: words[..room_at],
    kind,
    old_name: if renamed.is_empty() { old_name_in(row.note) } else { renamed },
    room: if is_whole { [] } else { room.sorted() },
    is_whole,
    address: read_address(row.address),
  }
}

// In "Harbor High Library", whatever follows the kind of school is a room.
fn room_start(words: [Text]) -> Int {
  for at in 1..words.size {
    follows_level = at > 1 and school_levels.has(words[at - 1]) and not school_levels.has(words[at])
    if follows_level or room_words.has(words[at]) { return at }
  }

  words.size
}

// Splits "Fairgrounds - Hall B" or "Bayview Academy (was Dock Street)" in two.
fn split_aside(name: Str) -> (Str, Str) {
  for mark in ["(", " - ", "–", "—", ":"] {
    if name.cut_text(mark) is (before, some(after)) { return (before, after) }
  }

  (name, "")
}

fn key_words(text: Str) -> List<Text> {
  words_of(text)
    .map(word => "{spelled_out(word) else word}")
    .filter(word => not filler_words.has(word) and kind_of(word) is none)
}

fn old_name_in(text: Str) -> List<Text> {
  for clause in text.replace(",", ";").split(';') {
    words = key_words(clause)
    if words.find_where(word => old_name_words.has(word)) is some(at) { return words[at + 1..] }
  }

  []
}

// The number and the street's first word matter most, since the rest is written in so many
// ways. A direction goes with the number, because 10 N Main and 10 S Main are on the same street.
fn read_address(text: Str) -> Address? {
  words = words_of(text)
  [number, first, ..] = words else return none
  if not number[0].is_digit() { return none }
  if words.size > 2 and directions.has(first) {
    return Address { number: "{number} {first.first_bytes(1)}", street: words[2], rest: words[3..] }
  }

  street = if first is "hwy" | "rte" | "route" { "highway" } else { first }
  Address { number, street, rest: words[2..] }
}

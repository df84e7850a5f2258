// Says whether two rows look like the same site, and why.
import ./profile { Profile, school_levels }

pub type Strength = strong | fair | weak

pub table Clue             | strength: Strength | words: Str {
  name_and_address         | :strong            | "have the same name and address"
  similar_name_and_address | :strong            | "have the same address and similar names"
  old_name                 | :fair              | "are linked by a note about a change of name"
  name_and_street          | :fair              | "have matching names on the same street, but different numbers"
  name_and_number          | :fair              | "have matching names, but addresses that only begin alike"
  name_only                | :fair              | "have the same name, with no address to check it by"
  address_only             | :fair              | "have the same address under different names, so one name may be old"
  shared_grounds           | :fair              | "have the same address, but may be two different buildings"
  similar_name_only        | :weak              | "have similar names, with no address to check them by"
  name_elsewhere           | :weak              | "have matching names, but are on different streets"
}

type Names = same | similar | other_school | different
type Addresses = same | same_street | unknown | different

table clue_from(names: Names, addresses: Addresses) -> Clue? {
  :same             | :same        => :name_and_address
  :similar          | :same        => :similar_name_and_address
  :other_school     | :same        => :shared_grounds
  :different        | :same        => :address_only
  :same or :similar | :same_street => :name_and_street
  :same             | :unknown     => :name_only
  :similar          | :unknown     => :similar_name_only
  :same or :similar | :different   => :name_elsewhere
  _                 | _            => none
}

pub fn clue_between(a: Profile, b: Profile) -> Clue? {
  clue = clue_from(compare_names(a.name, b.name), compare_addresses(a, b))
  if clue?.strength == :strong { return reservation(a, b) else clue }
  if is_old_name(a, b) or is_old_name(b, a) { :old_name } else { clue }
}

// Even on one side alone, these tell a building from its neighbor.
const telling_words: List<Str> = [
  "junior", "jr", "old", "new", "north", "south", "east", "west", "upper", "lower",
]

// One name or address may say more than the other, but they mustn't say different things.
fn reservation(a: Profile, b: Profile) -> Clue? {
  (only_a, only_b) = (words_beyond(a.name, b.name), words_beyond(b.name, a.name))
  if (a.kind is not none and b.kind is not none and a.kind != b.kind)
      or (not only_a.is_empty() and not only_b.is_empty())
      or (only_a + only_b).any(word => telling_words.has(word)) {
    return :shared_grounds
  }

  (here, there) = ((try a.address).rest, (try b.address).rest)
  if says_more(here, there) and says_more(there, here) { :name_and_number } else { none }
}

pub fn have_one_name(a: Profile, b: Profile) -> Bool {
  words_beyond(a.name, b.name).is_empty() and words_beyond(b.name, a.name).is_empty()
}

fn words_beyond(name: [Text], other: [Text]) -> List<Text> {
  name.filter(word => not other.any(it => is_same_word(word, it)))
}

fn says_more(address: [Text], other: [Text]) -> Bool {
  address.any(word => not other.any(it => is_short_for(word, it) or is_short_for(it, word)))
}

// As "blvd" is for "boulevard". A number is never shortened.
fn is_short_for(short: [u8], long: [u8]) -> Bool {
  if short[0] != long[0] or short[0].is_digit() { return short == long }
  var found = 0
  for letter in long {
    if short.get(found) == letter { found += 1 }
  }

  found == short.size
}

fn is_old_name(current: Profile, earlier: Profile) -> Bool {
  compare_names(current.old_name, earlier.name) is :same | :similar
}

const common_words: List<Str> = [
  "community", "recreation", "senior", "civic", "memorial", "hall", "building", "library",
  "academy", "first", "saint", "baptist", "methodist", "lutheran", "north", "south", "east", "west",
]

// Many unrelated buildings share a word that isn't distinctive.
pub fn is_distinctive(word: Str) -> Bool {
  not common_words.has(word) and not school_levels.has(word)
}

fn compare_names(a: [Text], b: [Text]) -> Names {
  if a.is_empty() or b.is_empty() { return :different }
  if a == b { return :same }
  if level_of(a) is some(level) and level_of(b) is some(other) and level != other {
    return :other_school
  }

  shared = a.filter(word => b.any(other => is_same_word(word, other)))
  is_most_of_both = shared.size * 4 > a.size + b.size
  if is_most_of_both
      and (shared.size >= min(a.size, b.size) or shared.size > 2)
      and shared.any(word => is_distinctive(word)) {
    :similar
  } else {
    :different
  }
}

fn level_of(name: [Text]) -> Size? {
  school_levels.find_where(level => name.any(word => word == level))
}

// A long word may have one letter changed, added or dropped, or two letters swapped.
fn is_same_word(a: [u8], b: [u8]) -> Bool {
  shorter = min(a.size, b.size)
  if shorter < 5 { return a == b }
  var at = 0
  while at < shorter and a[at] == b[at] { at += 1 }
  if at == shorter { return (a.size - b.size).abs() <= 1 }

  is_swap =
    at + 1 < shorter and a[at] == b[at + 1] and a[at + 1] == b[at] and a[at + 2..] == b[at + 2..]
  is_swap or a[at + 1..] == b[at + 1..] or a[at + 1..] == b[at..] or a[at..] == b[at + 1..]
}

fn compare_addresses(a: Profile, b: Profile) -> Addresses {
  here = a.address else return :unknown
  there = b.address else return :unknown
  if not is_same_word(here.street, there.street) { return :different }
  if here.number == there.number { :same } else { :same_street }
}

// Tells a line that adds up others from one that gives a room.
import ./words { mentions, words_of }

const total_words: List<Str> = ["total", "totals", "subtotal", "sum"]
const whole_words: List<Str> = total_words + ["whole", "entire", "all", "overall"]

const scope_words: List<Str> = [
  "grand", "sub", "county", "campus", "site", "sites", "building", "facility", "school", "rooms",
  "cots", "capacity", "of", "for",
]

pub fn mentions_total(text: Str) -> Bool { mentions(text, total_words) }

// "Whole building" and "Campus total" do, but "All purpose room" and "Total Fitness" don't.
pub fn means_the_whole(words: [Text]) -> Bool {
  words.any(word => whole_words.has(word))
    and words.all(word => whole_words.has(word) or scope_words.has(word))
}

pub fn says_total(text: Str) -> Bool {
  // With any other word, it may be a building's name.
  claim if result {
    mentions(text, total_words)
      and every word in words_of(text) { whole_words.has(word) or scope_words.has(word) }
  }

  mentions_total(text) and means_the_whole(words_of(text))
}

// A room with a word for a total anywhere in it, such as "Total (2 rooms)", is as good as "Total".
pub fn plain_title(name: Str, room: Str) -> Text {
  if room.is_empty() { return name }
  "{name}, {if mentions_total(room) { "Total" } else { room }}"
}

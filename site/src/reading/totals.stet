// Tells a line that adds up others from one that gives a room.
import ../rules/rows { Row }
import ./columns { Columns }
import ./findings { read_places }
import ./words { mentions, words_of }

const total_words: List<Str> = ["total", "totals", "subtotal", "sum"]
const whole_words: List<Str> = total_words + ["whole", "entire", "all", "overall"]

const scope_words: List<Str> = [
  "grand", "sub", "county", "campus", "site", "sites", "building", "facility", "school", "rooms",
  "cots", "capacity", "of", "for",
]

pub fn mentions_total(text: Str) -> Bool { mentions(text, total_words) }

// "Whole building" and "Campus total" do, but "All purpose room" and "Total Fitness" don't.
pub fn means_the_whole(words: [Text]) -> Bool {
  words.any(word => whole_words.has(word))
    and words.all(word => whole_words.has(word) or scope_words.has(word))
}

fn says_total(text: Str) -> Bool {
  // With any other word, it may be a building's name.
  claim if result {
    mentions(text, total_words)
      and every word in words_of(text) { whole_words.has(word) or scope_words.has(word) }
  }

  mentions_total(text) and means_the_whole(words_of(text))
}

// A room with a word for a total anywhere in it, such as "Total (2 rooms)", is as good as "Total".
fn plain_title(name: Str, room: Str) -> Text {
  if room.is_empty() { return name }
  "{name}, {if mentions_total(room) { "Total" } else { room }}"
}

// A building such as "Total Fitness" is told from a total by having an address.
pub fn is_total(cells: [Text], columns: Columns) -> Bool {
  claim if result { is_bare_total(cells, columns) }

  name = columns.cell(cells, :name)
  if name.is_empty() {
    return mentions_total(columns.cell(cells, :room)) or cells.any(cell => says_total(cell))
  }

  says_total(name) or (mentions_total(name) and columns.cell(cells, :address).is_empty())
}

// "Elm High, Total" can only be left out if the rooms `above` have all of its places.
pub fn is_total_of_rooms(row: Row, above: [Row]) -> Bool {
  mentions_total(plain_title(row.name, row.room)) and is_sum_of(row, above)
}

fn is_sum_of(total: Row, above: [Row]) -> Bool {
  claim if result {
    0
      < total.promised() + total.counted()
      <= campus_places(above, plain_title(total.name, total.room), total.address)
  }

  title = plain_title(total.name, total.room)
  rooms = above.filter(
    room => (total.address.is_empty() or total.address == room.address)
      and title.strip_prefix(room.name) is some(rest)
      and says_total(rest)
      and not mentions_total(room.title())
  )
  0 < total.promised() + total.counted() <= rooms.sum(room => room.promised() + room.counted())
}

// It's a total that gives no name of its own or no address. This and `is_campus_total` don't call
// the code that decides, so that they can judge it.
pub spec fn is_bare_total(cells: [Text], columns: Columns) -> Bool {
  opaque

  (name, address) = (columns.cell(cells, :name), columns.cell(cells, :address))
  (name.is_empty() and any cell in cells { says_total(cell) })
    or (name.is_empty() and mentions_total(columns.cell(cells, :room)))
    or says_total(name)
    or (address.is_empty() and mentions_total(name))
}

// Its own campus's rooms, among the rows `above`, have at least as many places.
pub spec fn is_campus_total(cells: [Text], columns: Columns, above: [Row]) -> Bool {
  opaque

  title = plain_title(columns.cell(cells, :name), columns.cell(cells, :room))
  read_places(columns.cell(cells, :places)) is some(places)
    and 0 < places <= campus_places(above, title, columns.cell(cells, :address))
}

// A total's title is its rooms' name and then a word for a total. Any address it gives is theirs.
spec fn campus_places(rows: [Row], title: Str, address: Str) -> Int {
  opaque

  rows.sum(
    row => if (address.is_empty() or row.address == address)
        and title.strip_prefix(row.name) is some(rest)
        and says_total(rest)
        and not mentions_total(row.title())
        and row.finding is :promised(places) | :counted(places) {
      places
    } else {
      0
    }
  )
}

// Works out what each column of a pasted list holds, from its heading.
import ./status_words { is_plain_status }
import ./visit_cells { no_visit_phrases }
import ./visit_headings {
  asks_the_opposite, asks_who_was_present, is_about_later_visit, is_sign_off, rank_as_visit,
}
import ./words { mentions, without_hint, words_of }

// The columns that are known by a word in their heading. A `visit_detail` says something else about
// the visit than whether or when, such as who went or what type of visit it was.
pub type Column = places | address | note | status | visit_detail | room | name

// The best words come first, in case several headings fit.
table heading_words(column: Column) -> Str {
  :places       => "cots places capacity spaces beds occupancy cap people"
  :address      => "address street addr"
  :note         => "notes note comments comment remarks"
  :status       => "status finding result condition"
  :visit_detail => "visited inspected surveyed visit"
  :room         => "room space"
  :name         => "name facility site shelter building school location"
}

// With one of these, a heading is about something else, as "Road status" and "Team name" are.
table other_subjects(column: Column) -> List<Str> {
  :address => ["email", "e mail", "web"]
  :status  => ["road", "bridge", "kitchen", "generator", "power", "water", "roof", "agreement", "mou"]
  :room    => ["size", "sq", "sqft"]
  :name    => ["team", "inspector", "owner", "district", "county name", "town name", "city name"]
  else     => []
}

// What a heading means if some other column has the name.
table second_meaning(heading: Str) -> Column? {
  "building" or "area" => :room
  "location"           => :address
  else                 => none
}

// Such a column is about a building, but doesn't name it.
const other_words: List<Str> = [
  "id", "type", "code", "number", "no", "contact", "manager", "surveyor", "date", "by", "on",
]

pub type Columns {
  pub readonly positions: Map<Column, Size> = Map(),
  // It says whether or when someone went. With one, no `visit_detail` or sign-off is used.
  pub readonly visit: Size? = none,
  // Every column of notes. A row shows just one, but any of them may deny a visit.
  pub readonly notes: List<Size> = [],
  // Those that mark a row as missed, such as "Not visited".
  pub readonly opposites: List<Size> = [],
  // Those such as "Verified".
  pub readonly sign_offs: List<Size>,
  // One of the `notes`, such as "Site visit notes", is held back so that it isn't taken for the
  // name, the room or the status.
  held_back: Size? = none,
}

// Returns none unless the cells are headings, with a name and a number of places among them. If
// several could hold the places, `pick` has to say which.
pub fn Columns.of(headings: [Text], pick: Text?) -> Columns? {
  claim if result is some(columns) {
    columns.positions.get(:places) is some(at) and holds_the_places(headings, pick, at)
  }

  claim if result is some(columns) {
    every at, heading in headings { columns.notes.has(at) == is_notes(heading) }
  }

  places = try find_places(places_columns(headings), pick)
  sign_offs = find_all(headings, it => is_sign_off(it) and not holds_something_else(it, headings))

  // A heading goes to the first column that it fits, so "Room capacity" is a number of places and
  // "Site address" is an address.
  var columns = Columns { sign_offs }
  columns.positions[:places] = places
  columns.assign(:address, headings)
  columns.assign(:note, headings)
  columns.held_back = best_heading(headings, :visit_detail, columns.taken(), may_be_visit_notes)
  columns.assign_visit(headings)
  columns.assign(:status, headings, except: sign_offs)
  columns.assign_visit_detail(headings)
  columns.assign(:room, headings, except: sign_offs)
  columns.assign(:name, headings, except: sign_offs)

  for at, heading in headings {
    invariant columns.positions.get(:places) == places

    column = second_meaning(heading.lower_ascii()) else continue
    if not columns.positions.has(column) and not columns.taken().has(at) {
      columns.positions[column] = at
    }
  }

  if not columns.positions.has(:name) { return none }
  columns.notes = find_all(headings, is_notes)
  columns.opposites = find_all(headings, asks_the_opposite)
  columns
}

// These columns, but with the status where the planner says that it is, or else with none.
pub fn Columns.with_status(self, at: Size?, headings: [Text]) -> Columns {
  claim result.positions.get(:status) == at
  claim result.positions.get(:places) == @positions.get(:places)

  if at == @positions.get(:status) { return self }
  var columns = self
  columns.positions.swap_remove(:status)
  picked = at else return columns

  // Now that another column has the status, one such as "Visit status" says whether anyone went.
  columns.positions[:status] = picked
  columns.visit = none
  columns.positions.swap_remove(:visit_detail)
  columns.assign_visit(headings)
  columns.assign_visit_detail(headings)
  columns
}

// The positions that no other column may have.
pub fn Columns.taken(self) -> List<Size> {
  @positions.values() + [@visit, @held_back].filter_map(at => at)
}

// Gives the column the best heading that's still free, if there is one.
fn Columns.assign(edit self, column: Column, headings: [Text], except: [Size] = []) {
  claim column == :places or @positions.get(:places) == (old @positions).get(:places)

  best = best_heading(headings, column, @taken() + except, heading => may_hold(column, heading))
  if best is some(at) { @positions[column] = at }
}

fn Columns.assign_visit(edit self, headings: [Text]) {
  claim @positions.get(:places) == (old @positions).get(:places)

  @visit = find_visit(headings, @taken(), has_status: @positions.has(:status))
  if @visit is not none { @sign_offs = [] }
}

fn Columns.assign_visit_detail(edit self, headings: [Text]) {
  claim @positions.get(:places) == (old @positions).get(:places)

  if @visit is not none { return }
  @assign(:visit_detail, headings)
  if @positions.has(:visit_detail) { return }
  if find_all(headings, asks_who_was_present).first_where(at => not @taken().has(at)) is some(at) {
    @positions[:visit_detail] = at
  }
}

// It's the column that was picked, or else the only one that could hold the places.
pub spec fn holds_the_places(headings: [Text], pick: Text?, at: Int) -> Bool {
  choices = places_columns(headings)
  any label, position in choices { position == at and (label == pick or choices.size == 1) }
}

// The position of each column that could hold the places, by its label.
pub fn places_columns(headings: [Text]) -> Map<Text, Size> {
  claim every label, at in result {
    at < headings.size and could_be_places(headings[at]) and label.starts_with(headings[at])
  }

  var found = Map<Text, Size>()
  for at, heading in headings {
    if could_be_places(heading) { found[label_of(headings, at)] = at }
  }

  found
}

// Columns that share a heading are numbered, so that any of them can be picked.
pub fn label_of(headings: [Text], at: Size) -> Text {
  claim at >= headings.size or result.starts_with(headings[at])

  heading = heading_at(headings, at)
  alike = headings.count(other => other == heading)
  if alike <= 1 or at >= headings.size { return heading }
  "{heading} ({headings[..at].count(other => other == heading) + 1} of {alike})"
}

pub fn heading_at(headings: [Text], at: Size) -> Text {
  if headings.get(at) is some(heading) and not heading.is_empty() {
    heading
  } else {
    "Column {at + 1}"
  }
}

pub fn Columns.reads(self, at: Size) -> Bool {
  @positions.values().has(at)
    or @visit == at
    or @notes.has(at)
    or @opposites.has(at)
    or @sign_offs.has(at)
}

// "Road status" and "Team name" are, but "Team finding" may well be the building's status.
pub fn is_about_something_else(heading: Str) -> Bool {
  if has_other_subject(:status, heading) { return true }
  not has_any(heading, heading_words(:status))
    and [Column.address, :room, :name].any(
      column => has_any(heading, heading_words(column)) and has_other_subject(column, heading)
    )
}

// Whether a line under the `known` headings is headings too. It has one where a building's name
// would be, and heads both a name and a number of places.
pub fn Columns.are_headed_by(self, cells: [Text], known: [Text]) -> Bool {
  name = @cell(cells, :name)
  (known.has(name) or Column.all.any(column => heads(name, column, known)))
    and [Column.places, :name].all(column => cells.any(cell => heads(cell, column, known)))
}

// "Elm School" and "No cots" have the right words, but aren't headings.
fn heads(cell: Text, column: Column, known: [Text]) -> Bool {
  has_any(cell, heading_words(column)) and (known.has(cell) or stray_words(cell, column) == 0)
}

fn find_places(choices: Map<Text, Size>, pick: Text?) -> Size? {
  // Of several columns, none is ever used but the one that was picked.
  claim if choices.size > 1 and result is not none {
    pick is some(heading) and choices.get(heading) == result
  }

  if choices.size == 1 { choices.values()[0] } else { choices.get(try pick) }
}

fn find_all(headings: [Text], fits: fn(Str) -> Bool) -> List<Size> {
  List.filled_by(headings.size, at => Size(at)).filter(at => fits(headings[at]))
}

fn could_be_places(heading: Str) -> Bool { has_any(heading, heading_words(:places)) }

fn is_notes(heading: Str) -> Bool { has_any(heading, heading_words(:note)) }

fn has_any(heading: Str, words: Str) -> Bool { mentions(heading, words.words().list()) }

// The "no" in "Status (open/closed/no access)" is part of an answer, and isn't short for a number.
fn is_detail(heading: Str) -> Bool {
  subject = subject_of(heading, ignoring: :statuses)
  subject.has('#') or mentions(subject, other_words)
}

// "Status (open/closed/road out)" isn't about a road.
fn has_other_subject(column: Column, heading: Str) -> Bool {
  mentions(subject_of(heading, ignoring: :any_answers), other_subjects(column))
}

// What a heading's hint may list. Neither kind takes in the other, since "Site (name/code)" lists
// no status, and "Status (no access)" has just one answer.
type Hint = any_answers | statuses

// The heading, but without its hint if that's of the kind to ignore.
fn subject_of(heading: Str, ignoring: Hint) -> Str {
  is_ignored = match ignoring {
    :any_answers => heading.has('/') or heading.has(',')
    :statuses => heading.cut('(') is (subject, some(hint))
      and has_any(subject, heading_words(:status))
      and hint.replace(",", "/").split('/').list().any(answer => is_plain_status(answer))
  }

  if is_ignored { without_hint(heading) } else { heading }
}

// Of the headings that have one of the column's words, and that `fits` allows.
fn best_heading(headings: [Text], column: Column, taken: [Size], fits: fn(Str) -> Bool) -> Size? {
  free = List.filled_by(headings.size, at => Size(at)).filter(at => not taken.has(at))
  for word in heading_words(column).words() {
    fitting = free.filter(at => mentions(headings[at], [word]) and fits(headings[at]))

    // Any notes will do, so a row shows the first.
    best = fitting.min_by(at => if column == :note { 0 } else { stray_words(headings[at], column) })
    if best is not none { return best }
  }

  none
}

// "Site name" has none, so it's a plainer heading than "Former site name".
fn stray_words(heading: Str, column: Column) -> Int {
  plain = words_of("{heading_words(column)} {heading_words(:name)} campus current of the")
  words_of(without_hint(heading)).count(word => not plain.has(word))
}

// When it isn't picked, "Room capacity" is still no room, but "Capacity notes" are notes.
fn may_hold(column: Column, heading: Str) -> Bool {
  if asks_the_opposite(heading) or has_other_subject(column, heading) { return false }

  match column {
    :note | :status => not is_detail(heading)
    :visit_detail => not is_notes(heading)
      and not could_be_places(heading)
      and not is_about_later_visit(heading)
      and not mentions(heading, no_visit_phrases)
    else => not is_detail(heading) and not could_be_places(heading)
  }
}

fn may_be_visit_notes(heading: Str) -> Bool { is_notes(heading) and not asks_the_opposite(heading) }

fn find_visit(headings: [Text], taken: [Size], has_status: Bool) -> Size? {
  var ranked = List<(Int, Size, Size)>()
  for at, heading in headings {
    if taken.has(at) { continue }
    (question, word) = rank_as_visit(heading) else continue
    if holds_something_else(heading, headings, has_status) { continue }
    ranked.push((question, word, at))
  }

  ranked.min().map(best => best.2)
}

// `has_status` says that the status is already known to be in another column.
fn holds_something_else(heading: Str, headings: [Text], has_status: Bool = false) -> Bool {
  if could_be_places(heading) or is_notes(heading) { return true }

  // "Site surveyed" names the site, and "Visit status" is the status, if no other column does that.
  plain = headings.filter(other => not is_detail(other) and not other.has('?'))
  is_only_one_with(heading_words(:name), heading, plain)
    or is_only_one_with(heading_words(:room), heading, plain)
    or (not has_status and is_only_one_with("status", heading, plain))
}

fn is_only_one_with(words: Str, heading: Str, headings: [Text]) -> Bool {
  headings.filter(other => has_any(other, words)) == ["{heading}"]
}

// A column that the list doesn't have, or that the row leaves off, is blank.
pub fn Columns.cell(self, cells: [Text], column: Column) -> Text {
  claim if @positions.get(column) is some(at) and at < cells.size {
    result == cells[at]
  } else {
    result == ""
  }

  at = @positions.get(column) else return ""
  cells.get(at) else ""
}

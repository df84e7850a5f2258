// Guesses the part that each row of a site plays. Where it's unsure, it leans toward counting a
// room once, and toward leaving a building unconfirmed.
import ../rules/ledger { Match }
import ../rules/sites { Role }
import ./likeness { clue_between, have_one_name }
import ./profile { Profile }

// `doubt` says what the planner should check, if there's anything.
pub data Guess { id: Text, role: Role = :counts, doubt: Text? = none }

pub fn guess_roles(members: [Profile]) -> List<Guess> {
  survey = members.filter(member => not member.row.is_plan())
  guess_plan(members.filter(member => member.row.is_plan()), survey) + guess_survey(survey)
}

// The `marks` that stay when two sets of rows become one match. A plan row is no longer marked as
// not visited once the other set brings a survey row for its room.
pub fn marks_on_joining(marks: Match, one: [Profile], other: [Profile]) -> Match {
  claim every id, role in result { marks.get(id) == role }
  claim every id, role in marks { role == :unseen or result.get(id) == role }

  plan = (one + other).filter(member => member.row.is_plan())
  covered = covered_by(one, other, plan) + covered_by(other, one, plan)
  marks.filter((id, role) => role != :unseen or not covered.has(id))
}

fn covered_by(members: [Profile], arrivals: [Profile], plan: [Profile]) -> List<Text> {
  survey = arrivals.filter(arrival => not arrival.row.is_plan())
  members.filter(member => survey.any(room => is_row_for(room, member, plan))).map(it => it.row.id)
}

// Two buildings on one site may each have a gym, and a survey row is for the one that it's most
// like.
fn is_row_for(room: Profile, building: Profile, plan: [Profile]) -> Bool {
  if not is_same_room(building, room) { return false }
  survey: List<Profile> = [room]
  rivals = plan.filter(other => is_within(room, other) and not have_one_name(other, building))
  rivals.all(rival => distance(building, survey) <= distance(rival, survey))
}

// Of two rows for one room, a visit beats no visit, and then the lower count is the safer one.
// A row for the whole building beats those for its rooms.
fn guess_survey(survey: [Profile]) -> List<Guess> {
  var kept = List<Profile>(), guesses = List<Guess>()
  for room in survey.sorted_by(
    it => (not it.row.was_visited(), not it.is_whole, it.row.counted())
  ) {
    id = room.row.id
    if repeat_among(room, kept) is some(doubt) {
      guesses.push(Guess { id, role: :repeat, doubt })
      continue
    }

    if kept.first_where(other => is_within(room, other) or is_within(other, room)) is some(other) {
      guesses.push(Guess { id, doubt: "Check that {id} and {other.row.id} aren’t the same room." })
    } else {
      guesses.push(Guess { id })
    }

    kept.push(room)
  }

  guesses
}

fn repeat_among(room: Profile, kept: [Profile]) -> Text? {
  id = room.row.id
  if kept.first_where(other => is_same_room(room, other)) is some(first) {
    return "{id} looks like the same room as {first.row.id}, which should count only once."
  }

  whole = try kept.first_where(other => is_counted_in(room, other))
  "{whole.row.id} counts the whole building, which should take in {id}."
}

// Of two rows for one building, the one that the survey knows by name is the current one.
fn guess_plan(plan: [Profile], survey: [Profile]) -> List<Guess> {
  var kept = List<Profile>(), guesses = List<Guess>()
  for building in plan.sorted_by(it => (it.room.size, distance(it, survey))) {
    id = building.row.id
    if kept.first_where(other => is_same_room(building, other) or is_part_of(building, other))
        is some(first) {
      guesses.push(Guess {
        id,
        role: :repeat,
        doubt: "{id} looks like a second listing of {first.row.id}, so the plan may count it twice.",
      })

      continue
    }

    if survey.is_empty() or is_covered(building, survey, is_first: kept.is_empty()) {
      doubt = second_building(building, kept)
        else partial_closure(building, survey)
        else borrowed_closure(building, survey)
      guesses.push(Guess { id, doubt })
    } else {
      guesses.push(Guess {
        id,
        role: :unseen,
        doubt: "No survey row here names the building in {id}, so it may not have been visited.",
      })
    }

    kept.push(building)
  }

  guesses
}

// A visit to "St. Mary's" may not have been to both its church and its school.
fn second_building(building: Profile, kept: [Profile]) -> Text? {
  other = try kept.first_where(it => clue_between(building, it) == :shared_grounds)
  "{other.row.id} and {building.row.id} may be two buildings. Check that the survey covers both."
}

// A closed gym doesn't always mean a closed school.
fn partial_closure(building: Profile, survey: [Profile]) -> Text? {
  if survey.is_empty() or not building.room.is_empty() { return none }
  if not survey.all(it => it.row.finding == :closed and not it.room.is_empty()) { return none }
  "Only some rooms were found closed. Check that {building.row.id} promised no others."
}

// Nor does a closed "Gulf College Field House" always mean a closed "Gulf College".
fn borrowed_closure(building: Profile, survey: [Profile]) -> Text? {
  if not survey.all(it => it.row.finding == :closed and not have_one_name(building, it)) {
    return none
  }

  "Check that what was found closed in {(try survey.first()).row.id} is the building in {building.row.id}."
}

// How unlike the building the closest of the survey's rows is. The best clues are listed first.
fn distance(building: Profile, survey: [Profile]) -> Int {
  survey.filter_map(room => clue_between(building, room)).map(clue => Int(clue)).min()
    else Int.max_value()
}

// A survey row that names no room can speak for one of the plan's buildings, but not for several.
fn is_covered(building: Profile, survey: [Profile], is_first: Bool = false) -> Bool {
  survey.any(room => is_same_room(building, room))
    or (is_first and (building.room.is_empty() or survey.any(it => is_part_of(building, it))))
}

fn is_same_room(a: Profile, b: Profile) -> Bool {
  a.room == b.room and clue_between(a, b) != :shared_grounds
}

fn is_counted_in(room: Profile, whole: Profile) -> Bool {
  whole.is_whole and whole.row.counted() > 0 and room.row.counted() > 0
}

fn is_within(a: Profile, b: Profile) -> Bool { a.room.all(word => b.room.has(word)) }

// A row for a whole building takes in its rooms, but an annex stands apart.
fn is_part_of(room: Profile, whole: Profile) -> Bool {
  whole.room.is_empty() and not room.room.is_empty() and not room.room.has("annex")
}

// The matches that the planner is offered. They only propose, and the ledger has the last word.
import ../rules/ledger { Match }
import ../rules/rows { Row }
import ./groups { Group, gather }
import ./profile { Profile }
import ./roles { guess_roles }

pub table Confidence | label: Str {
  clear              | "Clear match"
  needs_a_look       | "Needs a look"
  doubtful           | "Doubtful"
  plan_only          | "Only in the plan"
  survey_only        | "Only in the survey"
}

pub data Reason { text: Text, is_doubt: Bool }

// `id` is that of its leading row.
pub data Suggestion {
  key id: Text,
  title: Text,
  rows: List<Row>,
  chosen: Match,
  reasons: List<Reason>,
  confidence: Confidence,
}

// Each row is in one suggestion, and those with the most places at stake come first.
pub fn suggest(undecided: [Profile], decided: [Profile] = []) -> List<Suggestion> {
  gather(undecided, decided: decided)
    .map(group => describe(group))
    .sorted_by(suggestion => -max(suggestion.promised(), suggestion.counted()))
}

pub fn Suggestion.promised(self) -> Int { @rows.sum(row => row.promised()) }

pub fn Suggestion.counted(self) -> Int {
  @rows.sum(row => if @chosen.get(row.id) == :repeat { 0 } else { row.counted() })
}

// What there is to say for and against rows that the planner has put together herself. `marks`
// are the roles that she has set by hand.
pub fn appraise(members: [Profile], marks: Match = Map()) -> Suggestion {
  require not members.is_empty()

  describe(Group { members, links: gather(members).flat_map(group => group.links) }, marks: marks)
}

fn describe(group: Group, marks: Match = Map()) -> Suggestion {
  guesses = guess_roles(group.members)
  rows = group.members.map(member => member.row)
  leader =
    rows.first_where(row => row.id == guesses[0].id) else panic("each guess is about a member")

  var reasons = group.links.map(link => Reason {
    text: "{link.first} and {link.second} {link.clue.words}.",
    is_doubt: link.clue.strength != :strong,
  })

  if not is_connected(group) {
    reasons.push(Reason {
      text: "Names and addresses don’t link all of these rows.",
      is_doubt: true,
    })
  }

  if group.lookalike is some(link) {
    reasons.push(Reason {
      text: "{link.second} isn’t in this match, but it and {link.first} {link.clue.words}.",
      is_doubt: true,
    })
  }

  for guess in guesses {
    if guess.doubt is some(text) { reasons.push(Reason { text, is_doubt: true }) }
  }

  chosen = Map.of(guesses, guess => (guess.id, marks.get(guess.id) else guess.role))
  counting = rows.filter(row => chosen.get(row.id) != :repeat)
  reasons.append(possible_totals(counting) + hidden_closures(counting))

  Suggestion {
    id: leader.id,
    title: leader.name,
    rows,
    chosen,
    reasons,
    confidence: confidence(group, reasons),
  }
}

// No word shows that "Combined" is a total, and a room may well be as large as two others.
fn possible_totals(rows: [Row]) -> List<Reason> {
  rooms = rows.filter(row => row.counted() > 0)
  if rooms.size < 3 { return [] }
  all = rooms.sum(room => room.counted())
  rooms.filter(room => room.counted() == all - room.counted()).map(room => Reason {
    text: "{room.id} ({room.title()}) has as many places as the survey’s other rows here together. If it’s their total, mark it as surveyed twice.",
    is_doubt: true,
  })
}

// One unvisited room leaves a site's whole shortfall unconfirmed, as if a visit could win it back.
fn hidden_closures(rows: [Row]) -> List<Reason> {
  unvisited = rows.first_where(row => row.finding == :unvisited) else return []
  rows.filter(row => row.finding == :closed).map(row => Reason {
    text: "{row.id} ({row.title()}) was found closed, but {unvisited.id} wasn’t visited. So {row.id} won’t be charted as a closure unless it’s a site of its own.",
    is_doubt: true,
  })
}

fn is_connected(group: Group) -> Bool { group.links.size == group.members.size - 1 }

fn confidence(group: Group, reasons: [Reason]) -> Confidence {
  if group.members.all(member => member.row.is_plan()) { return :plan_only }
  if group.members.all(member => not member.row.is_plan()) { return :survey_only }
  if not is_connected(group) or group.links.any(link => link.clue.strength == :weak) {
    return :doubtful
  }

  if reasons.any(reason => reason.is_doubt) { :needs_a_look } else { :clear }
}

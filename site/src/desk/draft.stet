// The match that's on the desk, which counts for nothing until it's confirmed.
import widgets/dialog
import ../county
import ../matching/profile { Profile }
import ../matching/roles { guess_roles, marks_on_joining }
import ../matching/suggestions { Suggestion, appraise }
import ../rules/ledger { Match }
import ../rules/sites { Role }

// The planner's own version of a suggestion: its rows, and the roles that she has set by hand.
// The other roles are guessed afresh whenever a row comes or goes.
type Edits { ids: List<Text>, roles: Match = Map() }

pub type Tray = current | waiting | decided

pub var tray = Tray.current
pub var just_decided: Int? = none

// The queue is rebuilt after each decision, so her place in it is kept by a row's id.
var anchor = ""
var edits: Edits? = none

pub live position = county.queue.find_where(suggestion => suggestion.chosen.has(@anchor)) else 0
live edited = if @edits is some(edits) { edits.suggestion() } else { none }
pub live is_edited = @edited is not none
pub live current: Suggestion? = if @is_edited { @edited } else { county.queue.get(@position) }
pub live chosen = @current?.chosen else Match()

// A suggestion that she has begun to rearrange is no longer clear.
pub live clear_matches = county.queue.filter(
  suggestion => suggestion.confidence == :clear
    and not (@is_edited and suggestion.rows.any(row => @chosen.has(row.id)))
)

// Returns none if another tab has decided all of the rows.
fn Edits.suggestion(self) -> Suggestion? {
  members = county.undecided.filter(profile => @ids.has(profile.row.id))
  if members.is_empty() { return none }
  appraise(members, marks: @roles)
}

fn roles_set() -> Match { @edits?.roles else Match() }

pub fn add_row(id: Str) {
  if not @chosen.has(id) { @edits = joined_by(Edits { ids: ["{id}"] }) }
}

// The match that's on the desk, with these rows too.
fn joined_by(arrivals: Edits) -> Edits {
  var roles = roles_set()
  for id, role in arrivals.roles { roles[id] = role }
  Edits {
    ids: @chosen.keys() + arrivals.ids,
    roles: marks_on_joining(roles, profiles_of(@chosen.keys()), profiles_of(arrivals.ids)),
  }
}

fn profiles_of(ids: [Text]) -> List<Profile> {
  county.profiles.filter(profile => ids.has(profile.row.id))
}

pub fn remove_row(id: Str) {
  var roles = roles_set()
  roles.retain((other, _) => other != id)
  @edits = Edits { ids: @chosen.keys().filter(other => other != id), roles }
}

pub fn set_role(id: Str, role: Role) {
  var roles = roles_set()
  roles[id] = role
  @edits = Edits { ids: @chosen.keys(), roles }
}

pub fn discard_edits() { @edits = none }

// Puts the suggestion that has this row on the desk, or else the first.
fn open(id: Str) {
  @anchor = id
  @edits = none
}

// The same ids mean other rows once the lists have changed, in this tab or in another.
task follow_lists {
  restart on county.lists

  reset()
}

pub fn reset() {
  open("")
  (@tray, @just_decided) = (:current, none)
}

// A record can reorder the queue, which mustn't take the first match off the desk.
pub fn keep_place() { @anchor = county.queue.get(@position)?.id else "" }

pub fn show_tray(wanted: Tray) { @tray = wanted }

pub action review(id: Text) {
  skip if running

  if not @chosen.has(id) and (not @is_edited or await may_discard_edits()) { open(id) }
  @tray = :current
  Window.focus("desk")
}

fn may_discard_edits() -> Bool {
  await dialog.confirm(
    "Discard your changes to this match?",
    detail: "It hasn’t been decided yet.",
    accept: "Discard them",
    is_destructive: true,
  )
}

pub fn skip() { open(county.queue.get(@position + 1)?.id else "") }

pub fn confirm() {
  // A row that she took out of this suggestion comes up next.
  ahead = county.queue[@position..].flat_map(suggestion => suggestion.chosen.keys())
  next = ahead.first_where(id => not @chosen.has(id)) else ""
  @just_decided = county.decide(@chosen)
  if @just_decided is not none { open(next) }
}

pub fn accept_clear_matches() {
  county.decide_all(@clear_matches.map(suggestion => suggestion.chosen))
}

// The site comes back to the desk as she had it, unless she's in the middle of another.
pub fn undo(site: Int) {
  roles = roles_at(site)
  is_busy = @is_edited
  county.undo(site)
  if is_busy { return }
  open(roles.keys().first() else return)
  if @chosen != roles { @edits = reopened(roles) }
}

pub fn reopen_and_join(site: Int) {
  joined = joined_by(reopened(roles_at(site)))
  county.undo(site)
  @edits = joined
}

// What was guessed is guessed afresh, since a row that joins may well repeat one of the site's.
// But her own marks stay, and so does a building that nobody saw.
fn reopened(decided: Match) -> Edits {
  guessed = Map.of(guess_roles(profiles_of(decided.keys())), guess => (guess.id, guess.role))
  Edits {
    ids: decided.keys(),
    roles: decided.filter((id, role) => role != guessed.get(id) or role == :unseen),
  }
}

fn roles_at(site: Int) -> Match {
  Map.of(
    county.ledger.entries.filter(entry => entry.site == site),
    entry => (entry.row.id, entry.role),
  )
}

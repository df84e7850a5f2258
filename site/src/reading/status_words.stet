// The words that people use for a building's status, and for not having seen it.
import ./visit_cells { denies_outright, no_visit_phrases }
import ./words { first_clause, is_one_of, mentions, words_of }

// Beside a closure, these suggest that the surveyor didn't see it.
const hearsay_phrases: List<Str> = [
  "reported", "reportedly", "presumed", "assumed", "rumor", "rumored", "told", "says", "phone",
  "phoned", "website", "nobody", "no one", "could not", "couldnt", "unable", "inaccessible",
]

const missed_visits: List<Str> = [
  "not yet", "nobody", "no one", "cancelled", "canceled", "postponed", "skipped", "unassigned",
]

const plain_noes: List<Str> = missed_visits + ["no", "n", "false", "0", "none", "never"]

const waiting_statuses: List<Str> = ["pending", "scheduled", "locked", "unknown", "tbd", "n a"]

// These have to be the whole status, since "road closed" and "closed for lunch" aren't closures.
pub const closed_statuses: List<Str> = [
  "closed", "permanently closed", "closed permanently", "demolished", "condemned", "sold",
  "destroyed", "torn down", "decommissioned",
]

const plain_statuses: List<Str> = closed_statuses + ["open", "no access", "not visited"]

pub const open_statuses: List<Str> = [
  "", "ok", "open", "visited", "revisited", "surveyed", "inspected", "verified", "confirmed",
  "complete", "completed", "done", "usable", "ready", "active", "available", "new", "reduced",
  "good", "fair", "yes", "y",
]

pub spec fn says_closed(cell: Str) -> Bool { is_one_of(cell, closed_statuses) }

// The note says that nobody went, or that the surveyor only heard of it.
pub spec fn casts_doubt(note: Str) -> Bool {
  mentions(note, no_visit_phrases) or mentions(note, hearsay_phrases)
}

// Such a cell looks like a status in any column, where "OK" or "Yes" could be about anything.
pub fn is_plain_status(cell: Str) -> Bool { is_one_of(cell, plain_statuses) }

// Any other status "isn’t a clear finding".
pub fn is_known_status(status: Str) -> Bool {
  is_no_visit(status) or is_one_of(status, closed_statuses) or is_one_of(status, open_statuses)
}

// "Pending?", "Skipped - road out" and "Reportedly sold" do. A bare "No" may just mean unfit.
pub fn tells_of_no_visit(status: Str) -> Bool {
  opening = words_of(first_clause(status)).join(" ")
  suggests_hearsay(status)
    or denies_outright(status)
    or waiting_statuses.has(opening)
    or missed_visits.has(opening)
}

pub fn suggests_hearsay(text: Str) -> Bool {
  mentions(text, no_visit_phrases) or mentions(text, hearsay_phrases)
}

pub fn is_plain_no(cell: Str) -> Bool {
  is_no_visit(cell) or is_one_of(first_clause(cell), plain_noes)
}

pub fn is_no_visit(status: Str) -> Bool {
  mentions(status, no_visit_phrases) or is_one_of(status, waiting_statuses)
}

// Surveyors go back, and lists get corrected. That mustn't cost the planner her other decisions.
import ./ledger { Ledger }
import ./rows { Row, have_distinct_ids }
import ./sites { Entry, Role }

// What has been decided about one row.
data Tie { site: Int, role: Role }

// For each wording, how many of the new rows no site needs.
type Spare = Map<Row, Int>

// For each wording, what its new rows inherit, in order. None leaves a row undecided.
type Queues = Map<Row, List<Tie?>>

// Makes a ledger for new lists, which keeps each site whose rows are all still there, unchanged.
pub fn carry_over(earlier: Ledger, rows: [Row]) -> Ledger {
  proved require have_distinct_ids(rows)

  (kept, spare) = sites_to_keep(earlier, rows)
  earlier.with_entries(hand_out(line_up(earlier.entries, kept, spare), rows))
}

// A row's id changes whenever a line is added above it.
fn wording(row: Row) -> Row { Row { ..row, id: "" } }

// If rows that read the same are now too few for all of their sites, the older sites get them.
fn sites_to_keep(earlier: Ledger, rows: [Row]) -> (Set<Int>, Spare) {
  var kept = Set<Int>(), spare = tally(rows)
  for site in earlier.sites().reversed() {
    if reserve(edit spare, site.entries) { kept.add(site.id) }
  }

  (kept, spare)
}

fn tally(rows: [Row]) -> Spare {
  var spare = Spare()
  for row in rows { spare.get_or_insert(wording(row), 0) += 1 }
  spare
}

// Takes a row for each entry. If there aren't enough, it takes none and returns false.
fn reserve(edit spare: Spare, entries: [Entry]) -> Bool {
  for entry in entries {
    words = wording(entry.row)
    if (spare.get(words) else 0) < entries.count(other => wording(other.row) == words) {
      return false
    }
  }

  for entry in entries { spare.get_or_insert(wording(entry.row), 0) -= 1 }
  true
}

// While rows are to spare, an undecided one keeps its turn, so that no decision moves up to it.
fn line_up(entries: [Entry], kept: Set<Int>, take spare: Spare) -> Queues {
  var queues = Queues()
  for entry in entries {
    words = wording(entry.row)
    if entry.site is some(site) and kept.has(site) {
      queues.get_or_insert(words, []).push(Tie { site, role: entry.role })
    } else if (spare.get(words) else 0) > 0 {
      spare.get_or_insert(words, 0) -= 1
      queues.get_or_insert(words, []).push(none)
    }
  }

  queues
}

fn hand_out(take queues: Queues, rows: [Row]) -> List<Entry> {
  var entries = List<Entry>()
  for row in rows {
    tie = next_tie(edit queues, wording(row))
    entries.push(Entry { row, role: tie?.role else :counts, site: tie?.site })
  }

  entries
}

fn next_tie(edit queues: Queues, words: Row) -> Tie? {
  if edit queues.get(words) is some(queue) and not queue.is_empty() {
    queue.remove(0)
  } else {
    none
  }
}

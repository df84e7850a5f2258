// The last stage of an edit. Surveyors go back, and lists get corrected. That mustn't cost the
// planner her other decisions.
import ./ledger { Ledger }
import ./rows { Row, have_distinct_ids }
import ./sites { Entry, Role }

part proofs/carry_over

// What has been decided about one row.
data Tie { site: Int, role: Role }

// How many rows have each wording.
pub type Tally = Map<Row, Int>

// For each wording, how many of the new rows no site needs.
type Spare = Tally

// For each wording, what its new rows inherit, in order. None leaves a row undecided.
type Queues = Map<Row, List<Tie?>>

// Makes a ledger for new lists, which keeps each site whose rows are all still there, unchanged.
pub fn carry_over(earlier: Ledger, rows: [Row]) -> Ledger {
  proved require have_distinct_ids(rows)
  claim result.entries.map(entry => entry.row) == rows

  // A site has the rows and marks that it had, or else none. So no other site is made.
  claim every entry in result.entries {
    if entry.site is some(site) { is_kept(earlier.entries, result.entries, site) }
  }

  // A site is dropped only if the rows that are left undecided couldn't make it again.
  claim every site: Int {
    is_kept(earlier.entries, result.entries, site) or any entry in earlier.entries {
      entry.site == site
        and copies_at(result.entries, entry.row, none) < copies_at(earlier.entries, entry.row, site)
    }
  }

  // So if none of its rows has changed or gone, it's kept, whatever happens to the rest.
  claim every site: Int {
    if every entry in earlier.entries {
      entry.site != site or is_still_there(entry.row, earlier.entries, rows)
    } {
      is_kept(earlier.entries, result.entries, site)
    }
  }

  (kept, spare) = sites_to_keep(earlier, rows)
  spec left_over = spare
  entries = hand_out(line_up(earlier.entries, kept, spare), rows)

  // The three steps together copy the sites that are kept, and nothing else.
  prove copies_kept_sites(earlier.entries, entries, kept)
  proof only_kept_sites(earlier.entries, entries, kept)
  prove every row: Row { copies_at(entries, row, none) == spare_of(left_over, row) }
  proof unchanged_sites_fit(earlier.entries, rows, kept, left_over)
  earlier.with_entries(entries)
}

pub spec fn reads_like(a: Row, b: Row) -> Bool {
  a.name == b.name
    and a.room == b.room
    and a.address == b.address
    and a.note == b.note
    and a.finding == b.finding
    and a.record == b.record
}

pub spec fn copies(rows: [Row], row: Row) -> Int { rows.count(other => reads_like(other, row)) }

spec fn copies_at(entries: [Entry], row: Row, site: Int?) -> Int {
  entries.count(entry => reads_like(entry.row, row) and entry.site == site)
}

spec fn copies_as(entries: [Entry], row: Row, tie: Tie) -> Int {
  entries.count(
    entry => reads_like(entry.row, row) and entry.site == tie.site and entry.role == tie.role
  )
}

pub spec fn is_kept(before: [Entry], after: [Entry], site: Int) -> Bool {
  every row: Row {
    every role: Role {
      copies_as(after, row, Tie { site, role }) == copies_as(before, row, Tie { site, role })
    }
  }
}

// Nothing tells apart rows that read the same, so all of those have to be there.
pub spec fn is_still_there(row: Row, before: [Entry], rows: [Row]) -> Bool {
  copies(rows, row) >= before.count(entry => reads_like(entry.row, row))
}

// A row's id changes whenever a line is added above it.
fn wording(row: Row) -> Row { Row { ..row, id: "" } }

// If rows that read the same are now too few for all of their sites, the older sites get them.
fn sites_to_keep(earlier: Ledger, rows: [Row]) -> (Set<Int>, Spare) {
  claim shares_out(earlier.entries, rows, result.0, result.1)
  claim every entry in earlier.entries {
    if entry.site is some(site) {
      result.0.has(site) or lacks_rows(earlier.entries, site, result.1)
    }
  }

  var kept = Set<Int>(), spare = tally(rows)
  sites = earlier.sites()
  for at, site in reverse sites {
    invariant shares_out(earlier.entries, rows, kept, spare)
    invariant every i, other in sites {
      if i < at {
        not kept.has(other.id)
      } else {
        kept.has(other.id) or lacks_rows(earlier.entries, other.id, spare)
      }
    }

    spec kept_before = kept
    spec spare_before = spare
    proof needs_of_site(earlier, site.id)
    if reserve(edit spare, site.entries) {
      kept.add(site.id)
      proof one_more_kept(earlier.entries, kept_before, kept, site.id)
    }

    proof still_lack_rows(earlier.entries, spare_before, spare)
  }

  (kept, spare)
}

pub fn how_many(counts: Tally, row: Row) -> Int { counts.get(wording(row)) else 0 }

pub fn tally(rows: [Row]) -> Tally {
  claim every row: Row { how_many(result, row) == copies(rows, row) }

  var counts = Tally()
  for at, row in rows {
    invariant every other: Row { how_many(counts, other) == copies(rows[..at], other) }

    counts.get_or_insert(wording(row), 0) += 1
  }

  counts
}

// Takes a row for each entry. If there aren't enough, it takes none and returns false.
fn reserve(edit spare: Spare, entries: [Entry]) -> Bool {
  claim result
    == every entry in entries { spare_of(old spare, entry.row) >= needs(entries, entry.row) }
  claim every row: Row {
    spare_of(spare, row) == spare_of(old spare, row) - if result { needs(entries, row) } else { 0 }
  }

  claim every row: Row { spare_of(spare, row) >= min(spare_of(old spare, row), 0) }

  for entry in entries {
    words = wording(entry.row)
    if (spare.get(words) else 0) < entries.count(other => wording(other.row) == words) {
      return false
    }
  }

  proof enough_of_each(entries, spare)
  for at, entry in entries {
    invariant every row: Row {
      spare_of(spare, row) == spare_of(old spare, row) - needs(entries[..at], row)
    }

    spare.get_or_insert(wording(entry.row), 0) -= 1
  }

  true
}

// While rows are to spare, an undecided one keeps its turn, so that no decision moves up to it.
fn line_up(entries: [Entry], kept: Set<Int>, take spare: Spare) -> Queues {
  proved require every row: Row { spare_of(spare, row) >= 0 }
  claim lines_up(result, entries, kept)
  claim every row: Row {
    queue_of(result, row).size <= copies_kept(entries, row, kept) + spare_of(old spare, row)
  }

  var queues = Queues()
  for at, entry in entries {
    invariant lines_up(queues, entries[..at], kept)
    invariant every row: Row {
      spare_of(spare, row) >= 0
        and queue_of(queues, row).size + spare_of(spare, row)
          == copies_kept(entries[..at], row, kept) + spare_of(old spare, row)
    }

    words = wording(entry.row)
    if entry.site is some(site) and kept.has(site) {
      queues.get_or_insert(words, []).push(Tie { site, role: entry.role })
    } else if (spare.get(words) else 0) > 0 {
      spare.get_or_insert(words, 0) -= 1
      queues.get_or_insert(words, []).push(none)
    }
  }

  queues
}

fn hand_out(take queues: Queues, rows: [Row]) -> List<Entry> {
  proved require every row: Row { queue_of(queues, row).size <= copies(rows, row) }
  claim result.size == rows.size and every i, entry in result { entry.row == rows[i] }
  claim every entry in result { entry.site is not none or entry.role == :counts }
  claim every row: Row {
    every tie: Tie {
      copies_as(result, row, tie) == queue_of(old queues, row).count(it => it == tie)
    }
  }

  claim every row: Row {
    copies_at(result, row, none) == copies(rows, row) - ties_for(old queues, row)
  }

  var entries = List<Entry>()
  for at, row in rows {
    invariant every other: Row { queue_of(queues, other).size <= copies(rows[at..], other) }
    invariant every other: Row {
      every given: Tie {
        copies_as(entries, other, given) + queue_of(queues, other).count(it => it == given)
          == queue_of(old queues, other).count(it => it == given)
      }
    }

    invariant every other: Row {
      copies_at(entries, other, none)
        == copies(rows[..at], other) - ties_for(old queues, other) + ties_for(queues, other)
    }

    tie = next_tie(edit queues, row)
    entries.push(Entry { row, role: tie?.role else :counts, site: tie?.site })
  }

  entries
}

fn next_tie(edit queues: Queues, row: Row) -> Tie? {
  spec before = queue_of(old queues, row)
  claim if before.is_empty() {
    result is none and queue_of(queues, row).is_empty()
  } else {
    before == [result] + queue_of(queues, row)
  }

  claim every other: Row {
    reads_like(row, other) or queue_of(queues, other) == queue_of(old queues, other)
  }

  if edit queues.get(wording(row)) is some(queue) and not queue.is_empty() {
    queue.remove(0)
  } else {
    none
  }
}

// What any use of the lists has to keep. It's said of just the ledger before and the one after, so
// that it holds however the work between them is done.
import ./carry_over { is_kept, is_still_there, kept_whole, reads_like }
import ./follow_meanings {
  MeaningChange, after_change, follows_meanings, is_there, is_there_either_way, lines_like,
  may_read_like, totals_like,
}
import ./follow_records {
  Followed, LineKey, are_dropped, count_alike, has_heirs, has_its_line, has_record_of,
  is_in_its_spot, has_same_line, is_heir,
}
import ./rows { Row }
import ./sites { Entry }

part proofs/unchanged

// `dropped` has the rows whose records are said to be lost. `was` and `now` have the `line_keys` of
// the saved survey and of the new one.
pub spec fn keeps_records(
  saved: [Entry],
  rows: [Row],
  dropped: [Row],
  was: Map<Text, LineKey>,
  now: Map<Text, LineKey>,
) -> Bool {
  opaque

  // A record is dropped only if its line has changed or gone, or one that was just like it has.
  are_kept = every entry in saved {
    if dropped.has(entry.row) {
      not has_its_line(entry.row, saved, was, rows, now)
    } else {
      entry.row.record is none or any row in rows { is_heir(row, now, entry.row, was) }
    }
  }

  // None is made up, altered, doubled or lost in silence.
  are_hers = every row in rows {
    row.record is none or any entry in saved { is_heir(row, now, entry.row, was) }
  }

  are_kept
    and are_hers
    and rows.count(row => row.record is not none) + dropped.size
      == saved.count(entry => entry.row.record is not none)
}

// A record stays with its own building's room. In a survey that's untouched, that's its own line.
pub spec fn records_stay_put(saved: [Entry], rows: [Row], is_same_survey: Bool) -> Bool {
  opaque

  every row in rows {
    row.record is none or any entry in saved {
      has_record_of(row, entry.row)
        and if is_same_survey {
          row.id == entry.row.id
        } else {
          row.name == entry.row.name and row.address == entry.row.address
        }
    }
  }
}

// Each site whose rows are all unchanged keeps them, with their marks.
pub spec fn keeps_sites(
  saved: [Entry],
  entries: [Entry],
  dropped: [Row],
  was: Map<Text, LineKey>,
  now: Map<Text, LineKey>,
  change: MeaningChange,
) -> Bool {
  opaque

  (left, rows) = (without_dropped(saved, dropped), entries.map(entry => entry.row))
  every site: Int {
    if is_unchanged(site, left, rows, change) { is_whole(site, left, entries, was, now, change) }
  }
}

// Each of the site's rows has a record that's kept, or is still there as it was, or as the typed
// meanings have it.
spec fn is_unchanged(site: Int, saved: [Entry], rows: [Row], change: MeaningChange) -> Bool {
  every entry in saved {
    entry.site != site
      or entry.row.record is not none
      or is_there_either_way(entry.row, saved, change, rows)
  }
}

// The site has as many rows as it had, and each of the old ones with its mark.
spec fn is_whole(
  site: Int,
  saved: [Entry],
  entries: [Entry],
  was: Map<Text, LineKey>,
  now: Map<Text, LineKey>,
  change: MeaningChange,
) -> Bool {
  entries.count(it => it.site == site) == saved.count(it => it.site == site)
    and every entry in saved {
      entry.site != site or any kept in entries {
        kept.site == site
          and kept.role == entry.role
          and if entry.row.record is none {
            may_read_like(entry.row, kept.row, change)
          } else {
            any heir in entries {
              is_heir(heir.row, now, entry.row, was) and reads_like(heir.row, kept.row)
            }
          }
      }
    }
}

// A row that loses its record is judged by the survey's own reading.
spec fn without_dropped(saved: [Entry], dropped: [Row]) -> [Entry] {
  saved.map(entry => if dropped.has(entry.row) {
    Entry { ..entry, row: entry.row.without_record() }
  } else {
    entry
  })
}

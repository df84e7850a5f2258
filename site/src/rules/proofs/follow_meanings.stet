// What each step of `follow_meanings` hands to the next.
part of follow_meanings

spec fn are_brought_back(returned: [Row], saved: [Entry], change: MeaningChange) -> Bool {
  have_distinct_ids(returned)
    and (every row in returned {
      change.after.get(row.id) == row and every entry in saved { entry.row.id != row.id }
    })
    and (every id, row in change.after {
      change.before.has(id) or returned.has(row) or any entry in saved { entry.row.id == id }
    })
    and every row: Row { copies(returned, row) == totals_like(row, saved, change) }
}

spec fn is_rebuilt(
  entries: [Entry],
  saved: [Entry],
  restated: [Row?],
  returned: [Row],
  done: Int,
) -> Bool {
  (every now in entries {
    (returned.has(now.row) and now.site is none and now.role == :counts) or any i in 0..done {
      restated[i] == now.row and is_tied_as(now, saved[i], saved, restated)
    }
  })
    and (every row in returned {
      any now in entries { now.row == row }
    })
    and every i in 0..done {
      restated[i] is none or any now in entries { restated[i] == now.row }
    }
}

spec fn is_tied_as(now: Entry, was: Entry, saved: [Entry], restated: [Row?]) -> Bool {
  if any i in 0..saved.size { saved[i].site == was.site and restated[i] is none } {
    now.site is none and now.role == :counts
  } else {
    now.site == was.site and now.role == was.role
  }
}

spec fn counts_match(
  entries: [Entry],
  saved: [Entry],
  restated: [Row?],
  returned: [Row],
  done: Int,
) -> Bool {
  (every row: Row {
    entries.count(entry => reads_like(entry.row, row))
      == copies(returned, row)
        + restated[..done].count(it => it is some(fresh) and reads_like(fresh, row))
  })
    and every site: Int {
      (any i in 0..saved.size { saved[i].site == site and restated[i] is none })
        or entries.count(entry => entry.site == site)
          == saved[..done].count(entry => entry.site == site)
    }
}

// A site whose rows are there either way is whole, and has them in the way that's there.
pub spec fn follows_meanings(
  saved: [Entry],
  entries: [Entry],
  change: MeaningChange,
  rows: [Row],
) -> Bool {
  every site: Int {
    if every entry in saved {
      entry.site != site or is_there_either_way(entry.row, saved, change, rows)
    } {
      entries.count(it => it.site == site) == saved.count(it => it.site == site)
        and (every now in entries { now.site != site or is_still_there(now.row, entries, rows) })
        and every was in saved {
          was.site != site or any now in entries {
            now.site == site and now.role == was.role and may_read_like(was.row, now.row, change)
          }
        }
    }
  }
}

proof fn sites_are_there(
  saved: [Entry],
  entries: [Entry],
  restated: [Row?],
  returned: [Row],
  change: MeaningChange,
  rows: [Row],
) {
  require restated.size == saved.size,
    every i, entry in saved { restated[i] == as_restated(entry.row, saved, change, rows) }
  require every row: Row { copies(returned, row) == totals_like(row, saved, change) }
  require counts_match(entries, saved, restated, returned, saved.size)
  require every now in entries {
    now.site is none or any i, was in saved { restated[i] == now.row and was.site == now.site }
  }

  require every i, was in saved {
    restated[i] is none or any now in entries {
      restated[i] == now.row and is_tied_as(now, was, saved, restated)
    }
  }

  claim follows_meanings(saved, entries, change, rows)

  prove every i, was in saved {
    if restated[i] is some(row) { may_read_like(was.row, row, change) }
  }

  prove every i, was in saved {
    if is_there_either_way(was.row, saved, change, rows) {
      restated[i] is some(row) and is_there(row, saved, change, rows)
    }
  }

  prove every row: Row {
    entries.count(entry => reads_like(entry.row, row)) <= lines_like(row, saved, change)
  }
}

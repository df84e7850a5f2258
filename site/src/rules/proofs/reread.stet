// What each stage of `reread` hands to the next.
part of reread

spec fn are_brought_back(returned: [Row], saved: [Entry], readings: Readings) -> Bool {
  have_distinct_ids(returned)
    and (every row in returned {
      readings.after.get(row.id) == row and every entry in saved { entry.row.id != row.id }
    })
    and (every id, row in readings.after {
      readings.before.has(id) or returned.has(row) or any entry in saved { entry.row.id == id }
    })
    and every row: Row { copies(returned, row) == totals_like(row, saved, readings) }
}

spec fn is_rebuilt(
  entries: [Entry],
  saved: [Entry],
  restated: [Row?],
  returned: [Row],
  done: Int,
) -> Bool {
  (every now in entries {
    (returned.has(now.row) and now.site is none and now.role == :counts) or any i in 0..done {
      restated[i] == now.row and is_tied_as(now, saved[i], saved, restated)
    }
  })
    and (every row in returned {
      any now in entries { now.row == row }
    })
    and every i in 0..done {
      restated[i] is none or any now in entries { restated[i] == now.row }
    }
}

spec fn is_tied_as(now: Entry, was: Entry, saved: [Entry], restated: [Row?]) -> Bool {
  if any i in 0..saved.size { saved[i].site == was.site and restated[i] is none } {
    now.site is none and now.role == :counts
  } else {
    now.site == was.site and now.role == was.role
  }
}

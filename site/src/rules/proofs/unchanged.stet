// Joins what each stage of a use of the lists claims into what the whole of it keeps.
part of unchanged

// What the first stage hands on, whether or not there were any records to follow.
pub spec fn is_followed(
  followed: Followed,
  saved: [Entry],
  was: Map<Text, LineKey>,
  rows: [Row],
  now: Map<Text, LineKey>,
) -> Bool {
  (earlier, survivors) = (followed.earlier.entries, followed.survivors)
  followed.rows.size == rows.size
    and (every i, row in followed.rows {
      row.without_record() == rows[i].without_record()
        and (row.record is none or any entry in saved { is_heir(row, now, entry.row, was) })
    })
    and followed.rows.count(row => row.record is not none)
      == saved.count(entry => survivors.has(entry.row.id))
    and has_heirs(earlier, followed.rows)
    and earlier.size == saved.size
    and every i, entry in saved {
      earlier[i].site == entry.site
        and earlier[i].role == entry.role
        and if survivors.has(entry.row.id) {
          entry.row.record is not none and any row in followed.rows {
            is_heir(row, now, entry.row, was) and earlier[i].row == Row { ..row, id: entry.row.id }
          }
        } else {
          earlier[i].row == entry.row.without_record()
            and (entry.row.record is none or not has_its_line(entry.row, saved, was, rows, now))
        }
    }
}

pub proof fn records_are_kept(
  saved: [Entry],
  rows: [Row],
  followed: Followed,
  dropped: [Row],
  was: Map<Text, LineKey>,
  now: Map<Text, LineKey>,
) {
  require is_followed(followed, saved, was, rows, now),
    are_dropped(dropped, saved, followed.survivors)
  claim keeps_records(saved, followed.rows, dropped, was, now)

  prove every entry in saved {
    has_its_line(entry.row, saved, was, rows, now)
      == has_its_line(entry.row, saved, was, followed.rows, now)
  } by {
    count_alike(
      rows,
      row => has_same_line(row, now, entry.row, was),
      followed.rows,
      row => has_same_line(row, now, entry.row, was),
    )
  }
}

pub proof fn lines_keep_records_put(
  saved: [Entry],
  rows: [Row],
  followed: Followed,
  was: Map<Text, LineKey>,
  now: Map<Text, LineKey>,
  is_same_survey: Bool,
) {
  require is_followed(followed, saved, was, rows, now)
  require every entry in saved { is_in_its_spot(entry.row, was, is_same_survey) }
  require every row in rows { is_in_its_spot(row, now, is_same_survey) }
  claim records_stay_put(saved, followed.rows, is_same_survey)
}

pub proof fn sites_are_kept(
  saved: [Entry],
  rows: [Row],
  followed: Followed,
  earlier: [Entry],
  entries: [Entry],
  dropped: [Row],
  was: Map<Text, LineKey>,
  now: Map<Text, LineKey>,
  change: MeaningChange,
) {
  require is_followed(followed, saved, was, rows, now),
    are_dropped(dropped, saved, followed.survivors)
  require change.is_as_read(),
    follows_meanings(followed.earlier.entries, earlier, change, followed.rows)
  require entries.map(entry => entry.row) == followed.rows
  require every site: Int {
    if every entry in earlier {
      entry.site != site or is_still_there(entry.row, earlier, followed.rows)
    } {
      is_kept(earlier, entries, site)
    }
  }

  claim keeps_sites(saved, entries, dropped, was, now, change)

  spec left = without_dropped(saved, dropped)
  spec first = followed.earlier.entries

  // An unchanged site's rows are still there once its records are followed, so `follow_meanings`
  // keeps it whole, and then so does `carry_over`.
  prove stand_for(first, left, followed.rows, was, now)
  unchanged_rows_are_there(left, first, followed.rows, was, now, change)
  prove every site: Int {
    if is_unchanged(site, left, followed.rows, change) {
      is_whole(site, left, entries, was, now, change)
    }
  } by {
    prove every entry in first {
      entry.site != site or is_there_either_way(entry.row, first, change, followed.rows)
    }

    kept_whole(earlier, entries, site)
    prove every entry in first {
      entry.site != site or any kept in entries {
        kept.site == site and kept.role == entry.role and may_read_like(entry.row, kept.row, change)
      }
    }
  }
}

// Once the records are followed, each entry is as it was, or else reads as its record's new row.
spec fn stand_for(
  first: [Entry],
  left: [Entry],
  rows: [Row],
  was: Map<Text, LineKey>,
  now: Map<Text, LineKey>,
) -> Bool {
  first.size == left.size and every i, entry in left {
    first[i].site == entry.site
      and first[i].role == entry.role
      and first[i].row.id == entry.row.id
      and if entry.row.record is none {
        first[i].row == entry.row
      } else {
        first[i].row.record is not none and any heir in rows {
          is_heir(heir, now, entry.row, was) and reads_like(heir, first[i].row)
        }
      }
  }
}

proof fn unchanged_rows_are_there(
  left: [Entry],
  first: [Entry],
  rows: [Row],
  was: Map<Text, LineKey>,
  now: Map<Text, LineKey>,
  change: MeaningChange,
) {
  require stand_for(first, left, rows, was, now), has_heirs(first, rows), change.is_as_read()
  claim every i, entry in left {
    if entry.row.record is not none or is_there_either_way(entry.row, left, change, rows) {
      is_there_either_way(first[i].row, first, change, rows)
    }
  }

  prove every row: Row {
    if row.record is none {
      lines_like(row, left, change) == lines_like(row, first, change)
    }
  } by {
    count_alike(
      left,
      it => may_read_like(it.row, row, change),
      first,
      it => may_read_like(it.row, row, change),
    )
  }

  prove every row: Row {
    if row.record is not none { is_there(row, first, change, rows) }
  } by {
    count_same(first, it => may_read_like(it.row, row, change), it => reads_like(it.row, row))
  }
}

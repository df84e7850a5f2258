// Joins what each stage of a use of the lists claims into what the whole of it keeps.
part of unchanged

// What the first stage hands on, whether or not there were any records to follow.
pub spec fn is_followed(
  followed: Followed,
  saved: [Entry],
  was: Map<Text, Cells>,
  rows: [Row],
  now: Map<Text, Cells>,
) -> Bool {
  (earlier, survivors) = (followed.earlier.entries, followed.survivors)
  followed.rows.size == rows.size
    and (every i, row in followed.rows {
      row.without_record() == rows[i].without_record()
        and (row.record is none or any entry in saved { is_heir(row, now, entry.row, was) })
    })
    and followed.rows.count(row => row.record is not none)
      == saved.count(entry => survivors.has(entry.row.id))
    and earlier.size == saved.size
    and every i, entry in saved {
      earlier[i].site == entry.site
        and earlier[i].role == entry.role
        and if survivors.has(entry.row.id) {
          entry.row.record is not none and any row in followed.rows {
            is_heir(row, now, entry.row, was) and earlier[i].row == Row { ..row, id: entry.row.id }
          }
        } else {
          earlier[i].row == entry.row.without_record()
            and (entry.row.record is none or not has_its_line(entry.row, saved, was, rows, now))
        }
    }
}

pub proof fn records_are_kept(
  saved: [Entry],
  rows: [Row],
  followed: Followed,
  dropped: [Row],
  was: Map<Text, Cells>,
  now: Map<Text, Cells>,
) {
  require is_followed(followed, saved, was, rows, now),
    are_dropped(dropped, saved, followed.survivors)
  claim keeps_records(saved, followed.rows, dropped, was, now)

  prove every entry in saved {
    has_its_line(entry.row, saved, was, rows, now)
      == has_its_line(entry.row, saved, was, followed.rows, now)
  } by {
    count_alike(
      rows,
      row => has_same_cells(row, now, entry.row, was),
      followed.rows,
      row => has_same_cells(row, now, entry.row, was),
    )
  }
}

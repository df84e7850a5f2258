// The statuses that a survey's lines have.
import ../rules/rows { Row }
import ./meanings { Meanings, can_have_meaning, status_key }
import ./status_column { Picks }
import ./status_words { is_known_status }
import ./survey_cells { survey_cells }

// `text` is how its first line spells it. It has no rows if all of its lines are left out.
pub data Status { key id: Text, text: Text, rows: Int, is_unclear: Bool, takes_meaning: Bool }

// The unclear ones come first.
pub fn statuses_in(text: Str, picks: Picks, rows: [Row] = []) -> List<Status> {
  ids = Set.of(rows.map(row => row.id))
  lines = survey_cells(text, picks).map((id, cells) => (cells.status, ids.has(id)))
  statuses = lines.group_by(line => status_key(line.0)).map((id, alike) => {
    spellings = Set.of(alike.map(line => line.0)).keys()
    Status {
      id,
      text: alike[0].0,
      rows: alike.count(line => line.1),
      is_unclear: spellings.any(spelling => not is_known_status(spelling)),
      takes_meaning: spellings.all(spelling => can_have_meaning(spelling)),
    }
  })

  statuses.sorted_by(status => not status.is_unclear)
}

// A meaning lasts while any line has its status, even a total that it causes to be left out.
pub fn lasting_meanings(meanings: Meanings, text: Str, picks: Picks) -> Meanings {
  if meanings.is_empty() { return meanings }
  lasting = statuses_in(text, picks).filter(status => status.takes_meaning).map(status => status.id)
  meanings.filter((id, _) => lasting.has(id))
}

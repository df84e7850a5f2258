// The statuses that a survey's lines have.
import ./meanings { Meanings, can_have_meaning, status_key }
import ./paste { survey_cells }

// A meaning lasts while any line has its status, even a total that it causes to be left out.
pub fn lasting_meanings(meanings: Meanings, text: Str, pick: Text?) -> Meanings {
  if meanings.is_empty() { return meanings }
  statuses = survey_cells(text, pick).values().map(cells => cells.status).group_by(status => status_key(status))
  meanings.filter((key, _) => statuses.get(key) is some(spellings) and spellings.all(status => can_have_meaning(status)))
}

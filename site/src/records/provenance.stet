import ../rules/rows { Row }
import ../wording { record_text }

// Says whose figure a row has, if that isn't the survey's.
pub view Provenance(row: Row) {
  if record_text(row) is some(text) { <span class="provenance">{text}</span> }
}

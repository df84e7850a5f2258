// A status's meaning changes how lines are read, but they're still the same lines. So their ids
// pair them, where `carry_over` could mix up rows that read the same.
import ./ledger { Ledger }
import ./rows { Row }
import ./sites { Entry }

// `before` and `after` are two readings of the same lists, by id. A row follows where they differ.
pub fn reread(ledger: Ledger, before: Map<Text, Row>, after: Map<Text, Row>) -> Ledger {
  claim result.entries.size == after.size
    and every i, entry in result.entries { entry.row.id == after.key_at(i) }

  // A site keeps its rows and marks, unless one of those rows is now left out.
  claim every was in ledger.entries {
    every now in result.entries {
      if now.row.id == was.row.id {
        if every other in ledger.entries { other.site != was.site or after.has(other.row.id) } {
          now.site == was.site and now.role == was.role
        } else {
          now.site is none
        }
      }
    }
  }

  claim every now in result.entries {
    now.site is none or any was in ledger.entries { was.row.id == now.row.id }
  }

  // A row that's read the same both ways stays as it was saved.
  claim every was in ledger.entries {
    every now in result.entries {
      if now.row.id == was.row.id and before.get(was.row.id) == after.get(was.row.id) {
        now.row == was.row
      }
    }
  }

  // A record overrules any meaning.
  claim every was in ledger.entries {
    every now in result.entries {
      if now.row.id == was.row.id and was.row.record is not none and not now.row.is_plan() {
        now.row.record is not none and now.row.finding == was.row.finding
      }
    }
  }

  dropped = ledger.entries.filter(entry => not after.has(entry.row.id)).map(entry => entry.site)
  ledger.with_entries(after.map((id, fresh) => {
    if ledger.entries.first_where(entry => entry.row.id == id) is some(was) {
      row = if before.get(id) == fresh {
        was.row
      } else {
        Row { ..fresh.with_record_of(was.row), id }
      }

      if dropped.has(was.site) { Entry { row } } else { Entry { ..was, row } }
    } else {
      Entry { row: Row { ..fresh, id } }
    }
  }))
}

// The match that's on the desk, which counts for nothing until it's confirmed.
import ../county
import ../rules/ledger { Match }

// The queue is rebuilt after each decision, so the planner's place in it is kept by a row's id.
var anchor = ""

pub live position = county.queue.find_where(suggestion => suggestion.chosen.has(@anchor)) else 0
pub live current = county.queue.get(@position)
pub live chosen = @current?.chosen else Match()

pub fn skip() { @anchor = next_id() }

fn next_id() -> Text { county.queue.get(@position + 1)?.id else "" }

pub fn confirm() {
  next = next_id()
  if county.decide(@chosen) is not none { @anchor = next }
}

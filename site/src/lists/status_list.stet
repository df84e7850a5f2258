import ../reading/meanings { Meaning, Meanings }
import ../reading/statuses { Status }
import ../wording { count_of }

// The survey's statuses, each with a choice of what it means.
pub view StatusList(statuses: [Status], edit meanings: Meanings) {
  live listed = statuses.filter(status => status.rows > 0 or @meanings.has(status.id))

  fn choose(id: Text, meaning: Meaning?) {
    if meaning is some(given) { @meanings[id] = given } else { @meanings.swap_remove(id) }
  }

  if @listed.any(status => not status.text.is_empty()) {
    <fieldset class="statuses">
      <legend>"What do the survey’s statuses mean?"</legend>
      <ul>
        for status in @listed {
          meaning: Meaning? = @meanings.get(status.id)
          <li>
            <span class="status-text">
              if status.text.is_empty() { <i>"Blank"</i> } else { <b>{status.text}</b> }
              " "
              <small class.warning={status.is_unclear and meaning is none}>
                "{count_of(status.rows, "row")}{if status.is_unclear { ", unclear" } else { "" }}"
              </small>
            </span>
            if status.takes_meaning {
              <select
                aria-label="Meaning of {status.text}"
                value={meaning}
                on.change={choose(status.id, value)}
              >
                <option value="">"No meaning"</option>
                for choice in Meaning.all { <option value={choice.name}>{choice.word}</option> }
              </select>
            } else {
              <small class="barred">
                if status.text.is_empty() {
                  "Can’t be given a meaning"
                } else {
                  "Shows no visit, so it can’t be given a meaning"
                }
              </small>
            }
          </li>
        }
      </ul>
    </fieldset>
  }
}

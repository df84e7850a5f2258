// Where the planner works through the suggested matches.
import widgets/tabs
import ../county
import ../matching/suggestions { Suggestion }
import ../records/provenance { Provenance }
import ../records/record_dialog { RecordButton }
import ../rules/sites { Site }
import ../wording { count_of, entry_text, site_name }
import ./draft { Tray }
import ./effects { Effects }
import ./finished { Finished }
import ./match_card { ConfidenceBadge, MatchCard }

pub view Desk() {
  <aside id="desk" aria-label="Matches" tabindex="-1">
    <tabs.Tabs
      id="trays"
      aria-label="Trays"
      items={Tray.all}
      selected={draft.tray}
      on.select={draft.show_tray(value)}
    >
      view label(tray) {
        match tray {
          :current => "This match"
          :waiting => "To do ({county.queue.size})"
          :decided => "Decided ({county.sites.size})"
        }
      }
    </tabs.Tabs>
    <tabs.Panel id="trays" class="tray">
      match draft.tray {
        :current => <Current/>
        :waiting => <Waiting/>
        :decided => <Decided/>
      }
    </tabs.Panel>
  </aside>
}

view Current() {
  <div role="status">
    if county.sites.first_where(site => site.id == draft.just_decided) is some(site) {
      <p class="latest">
        <span>"Decided: {site_name(site.entries)}"</span> <UndoButton site={site}/>
      </p>
    }
  </div>
  if draft.current is some(suggestion) {
    <MatchCard suggestion={suggestion}/>
  } else {
    <Finished/>
  }
}

view Waiting() {
  if county.queue.is_empty() { <p class="empty">"Nothing is waiting."</p> }
  if not draft.clear_matches.is_empty() {
    <div class="shortcut-offer">
      <small>"A clear match agrees on name and address."</small>
      <button class="small" on.click={draft.accept_clear_matches()}>
        "Accept the {draft.clear_matches.size} clear"
      </button>
    </div>
  }
  <ul class="sites">
    for suggestion in county.queue {
      <li>
        <button
          class="plain"
          aria-label="Review {suggestion.title}"
          on.click={draft.review(suggestion.id)}
        >
          <span>
            <b>{suggestion.title}</b>
            <small>{stakes(suggestion)}</small>
          </span>
          <ConfidenceBadge confidence={suggestion.confidence}/>
        </button>
      </li>
    }
  </ul>
}

fn stakes(suggestion: Suggestion) -> Text {
  was_visited = suggestion.rows.any(row => row.was_visited())
  found = if was_visited { "{suggestion.counted().with_commas()} surveyed" } else { "no visit" }
  "{count_of(suggestion.rows.size, "row")} · {suggestion.promised().with_commas()} promised · {found}"
}

view Decided() {
  if county.sites.is_empty() { <p class="empty">"Nothing is decided yet."</p> }
  <ul class="sites" tabindex="-1">
    for site in county.sites {
      <li>
        <span><b>{site_name(site.entries)}</b> <Effects site={site}/></span>
        <UndoButton site={site}/>
        <SurveyRows site={site}/>
      </li>
    }
  </ul>
}

view SurveyRows(site: Site) {
  for entry in site.entries key entry.row.id {
    row = entry.row
    if row.is_plan() { continue }
    <div class="survey-row">
      "{entry_text(entry)} " <RecordButton row={row}/>
      <Provenance row={row}/>
    </div>
  }
}

view UndoButton(site: Site) {
  <button class="link" aria-label="Undo {site_name(site.entries)}" on.click={draft.undo(site.id)}>
    "Undo"
  </button>
}

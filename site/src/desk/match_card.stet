import icons { Icon }
import ../county
import ../matching/suggestions { Confidence, Suggestion }
import ../records/provenance { Provenance }
import ../records/record_dialog { RecordButton }
import ../rules/sites { Entry, Role, Site }
import ../wording { details_text, finding_text, role_text }
import ./draft
import ./effects { Effects }
import ./lookalikes { Lookalikes }
import ./row_finder { RowFinder }

pub view MatchCard(suggestion: Suggestion) {
  live site = county.ledger.preview(draft.chosen)

  <div class="match">
    <header>
      <h2>{suggestion.title}</h2>
      <ConfidenceBadge confidence={suggestion.confidence}/>
    </header>
    <Rows
      title="The plan says"
      entries={@site.entries.filter(entry => entry.row.is_plan())}
      if_empty="Nothing here is from the plan."
    />
    <Rows
      title="The survey found"
      entries={@site.entries.filter(entry => not entry.row.is_plan())}
      if_empty="Nothing here shows a visit, so it’s unconfirmed. It may well be open."
    />
    <RowFinder key={suggestion.id}/>
    if not suggestion.reasons.is_empty() { <Reasons suggestion={suggestion}/> }
    if suggestion.confidence == :doubtful {
      <p class="nothing">"If these are different places, take one out with its ×."</p>
    }
    <Lookalikes/>
    <Verdict site={@site} confirm_label={confirm_label(suggestion.confidence)}/>
  </div>
}

pub view ConfidenceBadge(confidence: Confidence) {
  <span class="badge {badge_tone(confidence)}">{confidence.label}</span>
}

table badge_tone(confidence: Confidence) -> Literal {
  :clear                     => "success"
  :needs_a_look              => "warning"
  :doubtful                  => "danger"
  :plan_only or :survey_only => ""
}

table confirm_label(confidence: Confidence) -> Str {
  :clear or :needs_a_look or :doubtful => "Tie to one site"
  :plan_only                           => "Record as unconfirmed"
  :survey_only                         => "Record as not in the plan"
}

view Rows(title: Str, entries: [Entry], if_empty: Str) {
  <section>
    <h3 class="kicker">{title}</h3>
    if entries.is_empty() { <p class="nothing">{if_empty}</p> }
    <ul class="rows" tabindex="-1">
      for entry in entries key entry.row.id { <RowItem entry={entry} has_twin={entries.size > 1}/> }
    </ul>
  </section>
}

// `has_twin` says that the site has another row from the same list, which this one could repeat.
view RowItem(entry: Entry, has_twin: Bool) {
  row = entry.row

  <li class.repeat={entry.role == :repeat}>
    <span class="row-id">{row.id}</span>
    <span class="name">{row.title()}</span>
    <span class="finding">{finding_text(row)}</span>
    <small>{details_text(row)}</small>
    if not row.is_plan() {
      <div class="own"><Provenance row={row}/><RecordButton row={row}/></div>
    }
    if has_twin or entry.role != :counts or (row.is_plan() and draft.chosen.size > 1) {
      <select
        aria-label="How {row.id} counts"
        value={entry.role}
        on.change={draft.set_role(row.id, value)}
      >
        for role in Role.all {
          if role == :unseen and not row.is_plan() { continue }
          <option value={role.name} disabled={role == :repeat and not has_twin}>
            {role_text(row, role)}
          </option>
        }
      </select>
    }
    if draft.chosen.size > 1 {
      <button
        class="ghost icon small"
        aria-label="Take {row.id} out"
        data-tip="Not this site"
        on.click={draft.remove_row(row.id)}
      >
        <Icon name={icons.x}/>
      </button>
    }
  </li>
}

view Reasons(suggestion: Suggestion) {
  <section>
    <h3 class="kicker">"Why"</h3>
    <ul class="reasons">
      for i, reason in suggestion.reasons key i {
        <li>
          <span class={if reason.is_doubt { "warning" } else { "success" }}>
            <Icon name={if reason.is_doubt { icons.triangle_alert } else { icons.check }}/>
          </span>
          {reason.text}
        </li>
      }
    </ul>
  </section>
}

view Verdict(site: Site, confirm_label: Str) {
  live refusal = county.ledger.refusal(draft.chosen)

  <footer>
    if @refusal is some(refusal) {
      <small class="danger" role="alert">{refusal.message}</small>
    } else {
      <Effects site={site}/>
    }
    <div class="row">
      // The second half of a double click would confirm the next match unseen.
      <button
        class="primary"
        disabled={@refusal is not none}
        on.click={if event.click_count <= 1 { draft.confirm() }}
      >
        {confirm_label}
      </button>
      if draft.is_edited {
        <button class="ghost" on.click={draft.discard_edits()}>"Discard changes"</button>
      } else {
        <button class="ghost" disabled={county.queue.size < 2} on.click={draft.skip()}>
          "Skip for now"
        </button>
        <small class="muted end">"{draft.position + 1} of {county.queue.size}"</small>
      }
    </div>
  </footer>
}

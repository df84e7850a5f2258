// A room that's given to a second site under another row would count twice. So the desk points out
// any decided site that one of its rows looks like.
import ../county
import ../matching/likeness { clue_between }
import ../matching/profile { Profile }
import ../rules/sites { Site }
import ../wording { site_name }
import ./draft

pub view Lookalikes() {
  live on_desk = county.undecided.filter(profile => draft.chosen.has(profile.row.id))
  live reasons = resemblances(@on_desk, county.profiles)

  for site in county.sites {
    reason = reason_for(site, @reasons) else continue
    <div class="lookalike">
      <p>"This may belong to {site_name(site.entries)}, which is already decided. {reason}"</p>
      <button class="small" on.click={draft.reopen_and_join(site.id)}>
        "Reopen it and combine"
      </button>
    </div>
  }
}

// Returns why each row that's like one on the desk is so, by that row's id.
fn resemblances(on_desk: [Profile], all: [Profile]) -> Map<Text, Text> {
  var reasons = Map<Text, Text>()
  for other in all {
    for own in on_desk {
      if clue_between(own, other) is some(clue) and clue.strength != :weak {
        reasons[other.row.id] = "{own.row.id} and {other.row.id} {clue.words}."
        break
      }
    }
  }

  reasons
}

fn reason_for(site: Site, reasons: Map<Text, Text>) -> Text? {
  for entry in site.entries {
    if reasons.get(entry.row.id) is some(reason) { return reason }
  }

  none
}

// An earlier version may have saved a list without a pick that it now needs. It's then read with
// each pick that the planner could make.
import time { Date }
import ../project/two_lists { Lists }
import ../reading/paste { Reading, read_list }
import ../reading/sheet { places_choices, status_question }
import ../reading/status_column { Picks }
import ../rules/row_ids { Source }

// There are none if the list would be refused whatever she picked.
pub fn possible_readings(source: Source, lists: Lists, today: Date) -> List<Reading> {
  text = if source == :plan { lists.plan } else { lists.survey }
  saved = if source == :plan { lists.plan_picks } else { lists.survey_picks }
  var readings = List<Reading>()
  for picks in possible_picks(source, text, saved) {
    readings.push(read_list(source, text, today, picks: picks, meanings: lists.meanings) catch _ {
      continue
    })
  }

  readings
}

// There's just one, unless the list was saved without a pick that it needs.
fn possible_picks(source: Source, text: Str, saved: Picks) -> List<Picks> {
  places_choices(text)
    .filter(choice => saved.places is none or saved.places == choice)
    .flat_map(choice => {
      picks = Picks { ..saved, places: choice }
      if source == :plan { return [picks] }
      question = status_question(text, picks)
      if not question.is_unanswered() { return [picks] }
      question.answers().map(answer => Picks { ..picks, status: answer })
    })
}

pub fn lacks_status_pick(source: Source, lists: Lists) -> Bool {
  source == :survey and status_question(lists.survey, lists.survey_picks).is_unanswered()
}

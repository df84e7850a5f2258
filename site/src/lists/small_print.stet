import ../county
import ../reading/paste { Remark, Source, read_list }
import ../wording { count_of }
import ./list_field { Remarks }

fn remarks_on(source: Source, text: Str, pick: Text?) -> List<Remark> {
  (read_list(source, text, pick: pick) catch _ { return [] }).remarks
}

// Says where the chart's numbers come from, and which lines weren't taken at their word.
pub view SmallPrint() {
  live plan = remarks_on(:plan, county.lists.plan, county.lists.plan_pick)
  live survey = remarks_on(:survey, county.lists.survey, county.lists.survey_pick)

  <p>"Sources: the county plan (rows P) and the site survey (rows S), numbered by line."</p>
  if @plan.size + @survey.size > 0 {
    <details>
      <summary>"{count_of(@plan.size + @survey.size, "note")} on how the lists were read"</summary>
      <Remarks remarks={@plan} prefix="Plan, line"/>
      <Remarks remarks={@survey} prefix="Survey, line"/>
    </details>
  }
}

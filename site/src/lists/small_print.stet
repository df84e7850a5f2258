import ../county
import ../wording { count_of }
import ./captions { meanings_line, records_line, rounding_line }
import ./list_field { Remarks }
import ./notes { notes_on }

// Says where the chart's numbers come from, and which lines weren't taken at their word.
pub view SmallPrint() {
  live plan = notes_on(:plan, county.lists, county.rows, county.today)
  live survey = notes_on(:survey, county.lists, county.rows, county.today)
  live records = records_line(county.ledger)
  live meanings = meanings_line(county.lists)

  if rounding_line(county.rounding) is some(line) { <p class="rounded">{line}</p> }
  if @records is some(line) { <p class="records">{line}</p> }
  if @meanings is some(line) { <p class="meanings">{line}</p> }
  <p>"Sources: the county plan (rows P) and the site survey (rows S), numbered by line."</p>
  if @plan.size + @survey.size > 0 {
    <details>
      <summary>"{count_of(@plan.size + @survey.size, "note")} on how the lists were read"</summary>
      <Remarks remarks={@plan} prefix="Plan, line"/>
      <Remarks remarks={@survey} prefix="Survey, line"/>
    </details>
  }
}

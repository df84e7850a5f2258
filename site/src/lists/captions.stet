// The lines under the chart that say what the planner has done to its figures.
import ../project/two_lists { Lists }
import ../reading/statuses { statuses_in }
import ../rules/ledger { Ledger }
import ../rules/records { surveyed_without_records }
import ../rules/rounding { Rounding }
import ../wording { count_of }

// Returns none if the chart is exact.
pub fn rounding_line(rounding: Rounding) -> Text? {
  if rounding == :exact { return none }
  "The totals are rounded to the nearest {rounding.unit}, and each step up or down to a multiple of {rounding.unit}, so that they add up. The annotations and the rows are exact."
}

// Returns none if no meaning is in use.
pub fn meanings_line(lists: Lists) -> Text? {
  if lists.meanings.is_empty() { return none }
  given = statuses_in(lists.survey, lists.survey_picks).filter_map(
    status => lists.meanings.get(status.id).map(meaning => "“{status.text}” as {meaning.word}")
  )
  "The planner reads the survey’s {given.join(", ")}."
}

// Returns none if there's no record.
pub fn records_line(ledger: Ledger) -> Text? {
  count = ledger.entries.count(entry => entry.row.record is not none)
  if count == 0 { return none }
  without = surveyed_without_records(ledger).with_commas()
  "The figures follow {count_of(count, "record")} that the planner made. Without {if count == 1 { "it" } else { "them" }}, the surveyed total is {without}."
}

// The chart's headline and annotations, which are rewritten after each decision. A step's note
// has the finding on its first line, and the building that best shows it on the second.
import ../matching/suggestions { Suggestion }
import ../rules/ledger { Ledger }
import ../rules/rounding { Rounding, rounded }
import ../rules/sites { Step }
import ../rules/waterfall { Bar, Part }
import ../wording { count_of, name_in_step, site_name }

pub fn headline(county: Str, bars: [Bar], rounding: Rounding) -> Text {
  shown = rounded(bars, rounding)
  promised = count_of(shown[0].from, "shelter place")
  surveyed = shown[shown.size - 1].to.with_commas()
  "{county} promises {about(promised, rounding)}.\nThe survey found {about(surveyed, rounding)}."
}

fn about(figure: Str, rounding: Rounding) -> Text {
  if rounding == :exact { figure } else { "about {figure}" }
}

pub fn standfirst(ledger: Ledger, bars: [Bar], rounding: Rounding) -> Text {
  shown = rounded(bars, rounding)
  gap = shown[0].from - shown[shown.size - 1].to
  var text = if gap > 0 {
    "That leaves a gap of {about(gap.with_commas(), rounding)}."
  } else if gap < 0 {
    "That’s {about((-gap).with_commas(), rounding)} more than promised."
  } else if ledger.surveyed() == ledger.promised() {
    "The totals agree."
  } else {
    direction = if ledger.surveyed() < ledger.promised() { "fewer" } else { "more" }
    "That’s {direction} than promised, by less than {rounding.unit}."
  }

  // Of the drops that round alike, it names the one that's really the largest.
  decided = shown.filter(bar => bar.step != :undecided)
  if decided.min_by(bar => (bar.change(), bars[Int(bar.step)].change())) is some(worst)
      and worst.change() < 0 {
    drop = about((-worst.change()).with_commas(), rounding)
    text.add(" The largest drop, of {drop}, is from {cause(worst.step)}.")
  }

  undecided = ledger.entries.count(entry => entry.site is none)
  text
    + if undecided == 0 {
      " Every row is accounted for."
    } else {
      " With {count_of(undecided, "row")} still undecided, the picture may change."
    }
}

table cause(step: Step) -> Str {
  :closures      => "buildings that a surveyor found closed"
  :double_counts => "buildings that the plan lists more than once"
  :smaller_rooms => "sites that hold fewer cots than promised"
  :unconfirmed   => "buildings and rooms that nobody visited"
  :larger_rooms  => "sites that hold more cots than promised"
  :new_sites     => "sites that aren’t in the plan"
  :undecided     => "rows that are waiting for a decision"
}

pub fn promised_note(ledger: Ledger) -> Text {
  "The plan’s total, from {count_of(ledger.entries.count(entry => entry.row.is_plan()), "row")}."
}

pub fn surveyed_note(ledger: Ledger, suggestions: [Suggestion]) -> Text {
  rooms = ledger.entries.count(entry => entry.surveyed() > 0)
  repeated = ledger.entries.sum(entry => entry.row.counted() - entry.surveyed())
  suspected = suggestions.sum(it => it.rows.sum(row => row.counted()) - it.counted())
  var text = "Counted in {count_of(rooms, "room")}."
  if repeated > 0 {
    text.add("\nLeaves out {count_of(repeated, "place")} surveyed twice.")
  }

  if suspected > 0 {
    text.add("\nIncludes {suspected.with_commas()} that may be repeats.")
  }

  text
}

pub fn step_note(bar: Bar) -> Text {
  top = bar.parts.first() else {
    return if bar.step == :undecided { "No rows are left." } else { "For {cause(bar.step)}." }
  }

  sites = count_of(bar.parts.size, "site")
  name = name_in_step(top.entries, bar.step)
  places = top.places.abs().with_commas()
  match bar.step {
    :closures => "Surveyors found {sites} closed.{example(top, "{name} was to hold {places}")}"
    :double_counts => "The plan lists {sites} more than once.\n{second_listing(top)}"
    :smaller_rooms => "Fewer cots fit at {sites}.\n{name} is {places} short."
    :unconfirmed =>
      "Rooms at {sites} went unvisited.{example(top, "{name} has {places} left to check")}"
    :larger_rooms => "More cots fit at {sites}.\n{name} gains {places}."
    :new_sites => "The survey adds {sites}.\n{name} brings {places}."
    :undecided => undecided_note(bar)
  }
}

// A building that was never in the plan moves nothing, and makes a poor example.
fn example(part: Part, sentence: Str) -> Text {
  if part.places == 0 { "" } else { "\n{sentence}." }
}

fn second_listing(part: Part) -> Text {
  repeat = part.entries.first_where(entry => entry.row.is_plan() and entry.role == :repeat)
    else panic("a double count has a repeat")
  name = site_name(part.entries)
  if repeat.row.title() == name {
    "One is {name}."
  } else {
    "{repeat.row.title()} is {name} again."
  }
}

fn undecided_note(bar: Bar) -> Text {
  promised = bar.parts.sum(part => max(-part.places, 0))
  counted = bar.parts.sum(part => max(part.places, 0))
  "{count_of(bar.parts.size, "row")} still to match.\nThe plan gives {promised.with_commas()}, and the survey {counted.with_commas()}."
}

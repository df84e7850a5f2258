// The numbers in the chart: a bar for each step, which is made of a part for each site.
import ./ledger { Ledger }
import ./sites { Entry, Site, Step, was_found_closed }

// What one site, or one undecided row, adds to a step.
pub data Part { step: Step, places: Int, entries: List<Entry> }

// A step takes the running total from `from` to `to`. Its largest part comes first.
pub data Bar { key step: Step, from: Int, to: Int, parts: List<Part> }

pub fn Bar.change(self) -> Int { @to - @from }

pub fn bars(ledger: Ledger) -> List<Bar> {
  // The steps lead from the promised total to the surveyed one, with nothing left over.
  claim result.size == Step.all.size and every i, bar in result { bar.step == Step.all[i] }
  claim result[0].from == ledger.entries.sum(entry => entry.row.promised())
  claim every i in 1..result.size { result[i].from == result[i - 1].to }
  claim result[result.size - 1].to == ledger.entries.sum(entry => entry.surveyed())

  // Each step is just the sum of the parts that are listed behind it.
  claim every bar in result { bar.to - bar.from == bar.parts.sum(part => part.places) }
  claim every bar in result {
    every part in bar.parts { part.step == bar.step and is_sound(part) }
  }

  all_parts = ledger_parts(ledger).sorted_by(part => -part.places.abs())
  var steps = List<Bar>(), total = ledger.promised()
  for at, step in Step.all {
    invariant total == ledger.promised() + places_before(all_parts, at)

    proof next_step(all_parts, step)
    own = all_parts.filter(part => part.step == step)
    to = total + own.sum(part => part.places)
    steps.push(Bar { step, from: total, to, parts: own })
    total = to
  }

  proof changes_make_the_gap(ledger.entries)
  steps
}

// Undecided rows are in a step of their own, and a closure needs a surveyor's word.
spec fn is_sound(part: Part) -> Bool {
  (every entry in part.entries { (entry.site is none) == (part.step == :undecided) })
    and (part.step != :closures or was_found_closed(part.entries))
}

fn ledger_parts(ledger: Ledger) -> List<Part> {
  claim result.sum(part => part.places) == ledger.entries.sum(entry => entry.change())
  claim every part in result { is_sound(part) }

  groups = ledger.entries.group_by(entry => entry.site)
  proof sum_by_groups(ledger.entries, entry => entry.site, groups, entry => entry.change())
  var found = List<Part>()
  for site, entries in groups {
    invariant found.sum(part => part.places)
        + _rest.entry_list().sum(group => group.value.sum(entry => entry.change()))
      == ledger.entries.sum(entry => entry.change())

    found.append(group_parts(site, entries))
  }

  found
}

fn group_parts(site: Int?, entries: [Entry]) -> List<Part> {
  proved require every entry in entries { entry.site == site }
  claim result.sum(part => part.places) == entries.sum(entry => entry.change())
  claim every part in result { is_sound(part) }

  if site is some(id) {
    shares = Site { id, entries }.shares()
    shares.map(share => Part { step: share.step, places: share.places, entries })
  } else {
    entries.map(entry => Part { step: :undecided, places: entry.change(), entries: [entry] })
  }
}

spec fn places_before(parts: [Part], position: Int) -> Int {
  parts.sum(part => if Int(part.step) < position { part.places } else { 0 })
}

proof fn next_step(parts: [Part], step: Step) {
  claim places_before(parts, Int(step) + 1)
    == places_before(parts, Int(step))
      + parts.filter(part => part.step == step).sum(part => part.places)
}

proof fn changes_make_the_gap(entries: [Entry]) {
  claim entries.sum(entry => entry.change())
    == entries.sum(entry => entry.surveyed()) - entries.sum(entry => entry.row.promised())
}

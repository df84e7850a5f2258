// The numbers in the chart: a bar for each step, which is made of a part for each site.
import ./ledger { Ledger }
import ./sites { Entry, Role, Site, Step, belongs_in, places_in, promises_marked, was_found_closed }

part proofs/waterfall

// What one site, or one undecided row, adds to a step.
pub data Part { step: Step, places: Int, entries: List<Entry> }

// A step takes the running total from `from` to `to`. Its largest part comes first.
pub data Bar { key step: Step, from: Int, to: Int, parts: List<Part> }

pub fn Bar.change(self) -> Int { @to - @from }

pub fn bars(ledger: Ledger) -> List<Bar> {
  // The steps lead from the promised total to the surveyed one, with nothing left over.
  claim result.size == Step.all.size and every i, bar in result { bar.step == Step.all[i] }
  claim result[0].from == ledger.entries.sum(entry => entry.row.promised())
  claim every i in 1..result.size { result[i].from == result[i - 1].to }
  claim result[result.size - 1].to == ledger.entries.sum(entry => entry.surveyed())

  // Each step is just the sum of the parts that are listed behind it.
  claim every bar in result { bar.to - bar.from == bar.parts.sum(part => part.places) }
  claim every bar in result {
    every part in bar.parts { part.step == bar.step and is_sound(part) }
  }

  claim every bar in result { is_true_to(ledger, bar) }

  parts = ledger_parts(ledger)
  spec unsorted = parts
  all_parts = parts.sorted_by(part => -part.places.abs())
  var steps = List<Bar>(), total = ledger.promised()
  for at, step in Step.all {
    invariant total == ledger.promised() + places_before(all_parts, at)
    invariant steps.size == at
      and total == if at == 0 { ledger.promised() } else { steps[at - 1].to }
    invariant every i, bar in steps {
      bar.step == Step.all[i]
        and bar.from == if i == 0 { ledger.promised() } else { steps[i - 1].to }
    }

    proof next_step(all_parts, step)
    own = all_parts.filter(part => part.step == step)
    to = total + own.sum(part => part.places)
    steps.push(Bar { step, from: total, to, parts: own })
    proof own_parts_are_true(ledger, unsorted, all_parts, steps[at])
    total = to
  }

  proof changes_make_the_gap(ledger.entries)
  steps
}

// Undecided rows are in a step of their own, and a closure needs a surveyor's word.
spec fn is_sound(part: Part) -> Bool {
  (every entry in part.entries { (entry.site is none) == (part.step == :undecided) })
    and (part.step != :closures or was_found_closed(part.entries))
}

// Behind a step is each site and each undecided row that belongs there, exactly once.
pub spec fn is_true_to(ledger: Ledger, bar: Bar) -> Bool {
  opaque

  (every part in bar.parts { is_part_of(ledger, part) })
    and (every entry in ledger.entries {
      bar.parts.count(part => part.entries.has(entry)) == Int(is_behind(ledger, entry, bar.step))
    })
    and heeds_marks(ledger.entries, bar.step, bar.to - bar.from)
}

// A part is all the rows of a site with that site's share, or one undecided row with its places.
spec fn is_part_of(ledger: Ledger, part: Part) -> Bool {
  first = part.entries.first() else return false
  if first.site is some(site) {
    part.entries == ledger.tied_to(site)
      and belongs_in(part.entries, part.step)
      and part.places == places_in(part.entries, part.step)
  } else {
    part.entries.size == 1
      and ledger.entries.has(first)
      and part.places == first.row.counted() - first.row.promised()
  }
}

spec fn is_behind(ledger: Ledger, entry: Entry, step: Step) -> Bool {
  if entry.site is some(site) { belongs_in(ledger.tied_to(site), step) } else { step == :undecided }
}

// Double counts lose just what's marked as a repeat, and Unconfirmed all that's marked as unseen.
spec fn heeds_marks(entries: [Entry], step: Step, change: Int) -> Bool {
  match step {
    :double_counts => change == -promises_marked(entries, :repeat)
    :unconfirmed => change <= -promises_marked(entries, :unseen)
    else => true
  }
}

// What must never go wrong for a decided row, in words that don't rely on the table of steps.
pub proof fn does_no_harm(ledger: Ledger, bar: Bar, entry: Entry, site: Int) {
  require is_true_to(ledger, bar), ledger.entries.has(entry), entry.site == site

  spec is_listed = any part in bar.parts { part.entries.has(entry) }

  // A site that nobody visited is behind Unconfirmed, and no other step but Double counts.
  claim if every other in ledger.tied_to(site) { other.row.finding is :promised(_) | :unvisited } {
    bar.step == :double_counts or is_listed == (bar.step == :unconfirmed)
  }

  // A room that nobody visited is behind Unconfirmed, and never Closures or Smaller rooms.
  claim if entry.role == :counts and entry.row.finding == :unvisited {
    if bar.step is :unconfirmed | :closures | :smaller_rooms {
      is_listed == (bar.step == :unconfirmed)
    }
  }

  // A plan row is behind the step that it's marked for, even if it promises nothing.
  claim if entry.row.is_plan()
      and (entry.role, bar.step) is (:unseen, :unconfirmed) | (:repeat, :double_counts) {
    is_listed
  }

  prove is_listed == belongs_in(ledger.tied_to(site), bar.step)
}

fn ledger_parts(ledger: Ledger) -> List<Part> {
  claim result.sum(part => part.places) == ledger.entries.sum(entry => entry.change())
  claim every part in result { is_sound(part) }
  claim are_all_parts(result, ledger)

  groups = ledger.entries.group_by(entry => entry.site)
  var found = List<Part>()
  spec var done: [Int?] = []
  for site, entries in groups {
    invariant every entry in ledger.entries { done.has(entry.site) == not _rest.has(entry.site) }
    invariant every other in done { not _rest.has(other) }
    invariant adds_up(found, ledger, done) and lists_once(found, ledger, done)

    parts = group_parts(ledger, site, entries)
    proof sums_join(ledger, found, done, parts, site)
    proof listings_join(ledger, found, done, parts, site)
    found.append(parts)
    spec done += [site]
  }

  proof filter_all(ledger.entries, entry => done.has(entry.site))
  found
}

fn group_parts(ledger: Ledger, site: Int?, entries: [Entry]) -> List<Part> {
  proved require not entries.is_empty()
    and entries == ledger.entries.filter(entry => entry.site == site)
  claim adds_up(result, ledger, [site])
  claim lists_once(result, ledger, [site])

  proof filter_same(ledger.entries, entry => entry.site == site, entry => [site].has(entry.site))
  if site is some(id) {
    site_parts(Site { id, entries })
  } else {
    proof filter_keeps_distinct(ledger.entries, site)
    row_parts(entries)
  }
}

fn site_parts(site: Site) -> List<Part> {
  spec entries = site.entries
  claim tallies_with(result, entries)
  claim every part in result {
    part.entries == entries
      and belongs_in(entries, part.step)
      and part.places == places_in(entries, part.step)
  }

  claim every entry: Entry {
    every step: Step {
      times_listed(result, entry, step) == Int(entries.has(entry) and belongs_in(entries, step))
    }
  }

  site.shares().map(share => Part { step: share.step, places: share.places, entries: site.entries })
}

fn row_parts(entries: [Entry]) -> List<Part> {
  proved require entries.all_distinct(entry => entry.row.id)
  proved require every entry in entries { entry.role == :counts }
  claim tallies_with(result, entries)
  claim every entry: Entry {
    every step: Step {
      times_listed(result, entry, step) == Int(entries.has(entry) and step == :undecided)
    }
  }

  entries.map(entry => Part { step: :undecided, places: entry.change(), entries: [entry] })
}

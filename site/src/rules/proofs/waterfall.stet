// What's known of each site's parts is joined site by site, and then split up step by step.
part of waterfall

spec fn places_before(parts: [Part], position: Int) -> Int {
  parts.sum(part => if Int(part.step) < position { part.places } else { 0 })
}

spec fn places_at(parts: [Part], step: Step) -> Int {
  parts.sum(part => if part.step == step { part.places } else { 0 })
}

spec fn times_listed(parts: [Part], entry: Entry, step: Step) -> Int {
  parts.count(part => part.step == step and part.entries.has(entry))
}

spec fn tallies_with(parts: [Part], entries: [Entry]) -> Bool {
  parts.sum(part => part.places) == entries.sum(entry => entry.change())
    and places_at(parts, :double_counts) == -promises_marked(entries, :repeat)
    and places_at(parts, :unconfirmed) <= -promises_marked(entries, :unseen)
}

// `done` has the sites that the parts cover, where none stands for the undecided rows.
spec fn adds_up(parts: [Part], ledger: Ledger, done: [Int?]) -> Bool {
  opaque

  tallies_with(parts, ledger.entries.filter(entry => done.has(entry.site)))
}

spec fn lists_once(parts: [Part], ledger: Ledger, done: [Int?]) -> Bool {
  opaque

  (every part in parts { is_sound(part) and is_part_of(ledger, part) })
    and every entry in ledger.entries {
      every step: Step {
        times_listed(parts, entry, step)
          == Int(done.has(entry.site) and is_behind(ledger, entry, step))
      }
    }
}

spec fn are_all_parts(parts: [Part], ledger: Ledger) -> Bool {
  opaque

  tallies_with(parts, ledger.entries)
    and (every part in parts { is_part_of(ledger, part) })
    and every entry in ledger.entries {
      every step: Step {
        times_listed(parts, entry, step) == Int(is_behind(ledger, entry, step))
      }
    }
}

proof fn sums_join(ledger: Ledger, found: [Part], done: [Int?], parts: [Part], site: Int?) {
  require adds_up(found, ledger, done), adds_up(parts, ledger, [site]), not done.has(site)
  claim adds_up(found + parts, ledger, done + [site])

  one_more_site(ledger.entries, done, site, :repeat)
  one_more_site(ledger.entries, done, site, :unseen)
}

proof fn one_more_site(entries: [Entry], done: [Int?], site: Int?, role: Role) {
  require not done.has(site)
  claim entries.filter(entry => (done + [site]).has(entry.site)).sum(entry => entry.change())
    == entries.filter(entry => done.has(entry.site)).sum(entry => entry.change())
      + entries.filter(entry => [site].has(entry.site)).sum(entry => entry.change())
  claim promises_marked(entries.filter(entry => (done + [site]).has(entry.site)), role)
    == promises_marked(entries.filter(entry => done.has(entry.site)), role)
      + promises_marked(entries.filter(entry => [site].has(entry.site)), role)
}

proof fn listings_join(ledger: Ledger, found: [Part], done: [Int?], parts: [Part], site: Int?) {
  require lists_once(found, ledger, done), lists_once(parts, ledger, [site]), not done.has(site)
  claim lists_once(found + parts, ledger, done + [site])
}

proof fn filter_keeps_distinct(entries: [Entry], site: Int?) {
  require entries.all_distinct(entry => entry.row.id)
  claim entries.filter(entry => entry.site == site).all_distinct(entry => entry.row.id)
}

proof fn own_parts_are_true(ledger: Ledger, parts: [Part], sorted: [Part], bar: Bar) {
  require are_all_parts(parts, ledger), is_permutation(sorted, parts)
  require bar.parts == sorted.filter(part => part.step == bar.step)
  require bar.to - bar.from == bar.parts.sum(part => part.places)
  claim is_true_to(ledger, bar)

  prove bar.to - bar.from == places_at(sorted, bar.step)
  prove places_at(sorted, bar.step) == places_at(parts, bar.step)
  prove every entry in ledger.entries {
    bar.parts.count(part => part.entries.has(entry)) == times_listed(parts, entry, bar.step)
  }
}

proof fn next_step(parts: [Part], step: Step) {
  claim places_before(parts, Int(step) + 1)
    == places_before(parts, Int(step))
      + parts.filter(part => part.step == step).sum(part => part.places)
}

proof fn changes_make_the_gap(entries: [Entry]) {
  claim entries.sum(entry => entry.change())
    == entries.sum(entry => entry.surveyed()) - entries.sum(entry => entry.row.promised())
}

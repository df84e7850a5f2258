// The proof counts the rows that read like any one row, through each step.
part of carry_over

spec fn spare_of(spare: Spare, row: Row) -> Int { spare.get(wording(row)) else 0 }

spec fn queue_of(queues: Queues, row: Row) -> [Tie?] { queues.get(wording(row)) else [] }

spec fn ties_for(queues: Queues, row: Row) -> Int {
  queue_of(queues, row).count(tie => tie is not none)
}

spec fn needs(entries: [Entry], row: Row) -> Int {
  entries.count(entry => reads_like(entry.row, row))
}

spec fn copies_kept(entries: [Entry], row: Row, kept: Set<Int>) -> Int {
  entries.count(entry => reads_like(entry.row, row) and entry.site is some(site) and kept.has(site))
}

// Each new row is either needed by a site that's kept, or spare.
spec fn shares_out(entries: [Entry], rows: [Row], kept: Set<Int>, spare: Spare) -> Bool {
  every row: Row {
    spare_of(spare, row) >= 0
      and copies_kept(entries, row, kept) + spare_of(spare, row) == copies(rows, row)
  }
}

spec fn lacks_rows(entries: [Entry], site: Int, spare: Spare) -> Bool {
  any entry in entries {
    entry.site == site and spare_of(spare, entry.row) < copies_at(entries, entry.row, site)
  }
}

spec fn lines_up(queues: Queues, entries: [Entry], kept: Set<Int>) -> Bool {
  (every row: Row { ties_for(queues, row) == copies_kept(entries, row, kept) }) and every row: Row {
    every tie: Tie {
      queue_of(queues, row).count(it => it == tie)
        == if kept.has(tie.site) { copies_as(entries, row, tie) } else { 0 }
    }
  }
}

spec fn copies_kept_sites(before: [Entry], after: [Entry], kept: Set<Int>) -> Bool {
  every row: Row {
    every tie: Tie {
      copies_as(after, row, tie) == if kept.has(tie.site) { copies_as(before, row, tie) } else { 0 }
    }
  }
}

proof fn needs_of_site(ledger: Ledger, site: Int) {
  claim every row: Row {
    needs(ledger.tied_to(site), row) == copies_at(ledger.entries, row, site)
  }
}

proof fn enough_of_each(entries: [Entry], spare: Spare) {
  require every entry in entries { spare_of(spare, entry.row) >= needs(entries, entry.row) }
  claim every row: Row {
    needs(entries, row) == 0 or spare_of(spare, row) >= needs(entries, row)
  }
}

proof fn one_more_kept(entries: [Entry], before: Set<Int>, after: Set<Int>, site: Int) {
  require not before.has(site),
    every other: Int { after.has(other) == (other == site or before.has(other)) }
  claim every row: Row {
    copies_kept(entries, row, after)
      == copies_kept(entries, row, before) + copies_at(entries, row, site)
  }
}

proof fn still_lack_rows(entries: [Entry], before: Spare, after: Spare) {
  require every row: Row { spare_of(after, row) <= spare_of(before, row) }
  claim every site: Int {
    if lacks_rows(entries, site, before) { lacks_rows(entries, site, after) }
  }
}

proof fn only_kept_sites(before: [Entry], after: [Entry], kept: Set<Int>) {
  require copies_kept_sites(before, after, kept)
  claim every entry in after {
    if entry.site is some(site) {
      kept.has(site) and any other in before { other.site == site }
    }
  } by {
    prove copies_as(after, entry.row, Tie { site: entry.site else 0, role: entry.role }) > 0
      or entry.site is none
  }

  claim every site: Int {
    if kept.has(site) or every entry in before { entry.site != site } {
      is_kept(before, after, site)
    }
  }
}

proof fn unchanged_sites_fit(entries: [Entry], rows: [Row], kept: Set<Int>, spare: Spare) {
  require shares_out(entries, rows, kept, spare)
  claim every entry in entries {
    if entry.site is some(site)
        and not kept.has(site)
        and is_still_there(entry.row, entries, rows) {
      spare_of(spare, entry.row) >= copies_at(entries, entry.row, site)
    }
  }
}

// A site that's kept has as many rows as it had, and one like each.
pub proof fn kept_whole(before: [Entry], after: [Entry], site: Int) {
  require is_kept(before, after, site)
  claim every entry in before {
    if entry.site == site {
      any now in after {
        now.site == site and now.role == entry.role and reads_like(now.row, entry.row)
      }
    }
  }

  claim after.count(entry => entry.site == site) == before.count(entry => entry.site == site)

  prove every it: (Row, Role) {
    marked_rows(after, site).count_of(it) == marked_rows(before, site).count_of(it)
  } by {
    counts_marked(before, site, it.0, it.1)
    counts_marked(after, site, it.0, it.1)
  }

  prove is_permutation(marked_rows(after, site), marked_rows(before, site))
}

spec fn marked_rows(entries: [Entry], site: Int) -> [(Row, Role)] {
  entries.filter(entry => entry.site == site).map(entry => (wording(entry.row), entry.role))
}

proof fn counts_marked(entries: [Entry], site: Int, row: Row, role: Role) {
  claim marked_rows(entries, site).count_of((row, role))
    == if row.id == "" { copies_as(entries, row, Tie { site, role }) } else { 0 }
}

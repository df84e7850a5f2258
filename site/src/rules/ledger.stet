// Both lists, and what has been decided about each row. A row is kept just once, with the number of
// its site, so there's no way to write down a row that counts at two sites.
import json { Json }
import ./rows { Row, have_distinct_ids }
import ./sites { Entry, Role, Site }

// The ids of the rows to tie to one site, with the part that each would play.
pub type Match = Map<Text, Role>

pub table Refusal | message: Str {
  no_rows         | "Add a row first."
  already_decided | "One of these rows is already tied to a site."
  nothing_counts  | "A repeat needs another row from the same list that counts."
}

pub type Ledger { pub readonly entries: List<Entry>, next_site: Int }
  claim every entry in @entries {
    if entry.site is some(site) { site < @next_site }
  }
  // No row is left out of a total until someone has decided that.
  claim every entry in @entries { entry.site is not none or entry.role == :counts }
  // A decision names its rows by id, so no two rows share one.
  // allow(slow-guard): at 1,200 rows, comparing every pair adds no time that could be measured.
  claim every later, entry in @entries {
    every earlier in 0..later { @entries[earlier].row.id != entry.row.id }
  }

pub Ledger is Json

pub fn Ledger.new(rows: [Row]) -> Ledger {
  proved require have_distinct_ids(rows)
  claim result.entries == rows.map(row => Entry { row })

  Ledger { entries: rows.map(row => Entry { row }), next_site: 1 }
}

// A ledger for edited lists, in which the sites keep their numbers.
pub fn Ledger.with_entries(self, take entries: List<Entry>) -> Ledger {
  proved require entries.all_distinct(entry => entry.row.id)
  proved require every entry in entries {
    if entry.site is none {
      entry.role == :counts
    } else {
      any before in @entries { before.site == entry.site }
    }
  }

  claim result.entries == entries

  Ledger { entries, next_site: @next_site }
}

pub fn Ledger.rows(self) -> List<Row> {
  claim have_distinct_ids(result)

  @entries.map(entry => entry.row)
}

// The plan's own total, double counts and all, since that's what the county promised.
pub fn Ledger.promised(self) -> Int { @entries.sum(entry => entry.row.promised()) }

pub fn Ledger.surveyed(self) -> Int { @entries.sum(entry => entry.surveyed()) }

// The site that a match would make.
pub fn Ledger.preview(self, chosen: Match) -> Site {
  entries = @entries.filter(entry => chosen.has(entry.row.id))
  Site { id: @next_site, entries: entries.map(entry => tied(entry, chosen, @next_site)) }
}

fn tied(entry: Entry, chosen: Match, site: Int) -> Entry {
  if chosen.get(entry.row.id) is some(role) { Entry { row: entry.row, role, site } } else { entry }
}

pub fn Ledger.refusal(self, chosen: Match) -> Refusal? {
  // A match is taken if it has rows, none is decided, and each has a row of its list that counts.
  claim (result is none)
    == ((any entry in @entries { chosen.has(entry.row.id) }) and every entry in @entries {
      if chosen.has(entry.row.id) {
        entry.site is none and any other in @entries {
          chosen.get(other.row.id) is some(:counts | :unseen)
            and other.row.is_plan() == entry.row.is_plan()
        }
      }
    })

  entries = @entries.filter(entry => chosen.has(entry.row.id))
  if entries.is_empty() { return :no_rows }
  if entries.any(entry => entry.site is not none) { return :already_decided }

  // A row can only repeat another from its own list.
  counting = entries.filter(entry => chosen.get(entry.row.id) != :repeat)
  if not entries.all(entry => counting.any(other => other.row.is_plan() == entry.row.is_plan())) {
    return :nothing_counts
  }

  none
}

// Ties the chosen rows to a new site, and returns its number.
pub fn Ledger.decide(edit self, chosen: Match) -> Int fails Refusal {
  claim succeeds == (old @refusal(chosen) is none)
  claim if fails { identical(self, old self) }
  claim @entries.size == old @entries.size
  claim every i, before in old @entries { @entries[i].row == before.row }

  // No row is taken from a site that it's already tied to, and no earlier site gains a row.
  claim every i, before in old @entries { before.site is none or @entries[i] == before }
  claim if succeeds {
    every before in old @entries { before.site != result }
  }

  claim if succeeds {
    every i, before in old @entries {
      if chosen.get(before.row.id) is some(role) {
        @entries[i].site == result and @entries[i].role == role
      } else {
        @entries[i] == before
      }
    }
  }

  if @refusal(chosen) is some(refusal) { fail refusal }
  site = @next_site
  @next_site += 1
  @entries = @entries.map(entry => tied(entry, chosen, site))
  site
}

pub fn Ledger.undo(edit self, site: Int) {
  // That site's rows are undecided again, and every other row is just as it was.
  claim @entries.size == old @entries.size
  claim every i, before in old @entries {
    @entries[i] == if before.site == site { Entry { row: before.row } } else { before }
  }

  @entries =
    @entries.map(entry => if entry.site == site { Entry { row: entry.row } } else { entry })
}

pub spec fn Ledger.tied_to(self, site: Int) -> [Entry] {
  @entries.filter(entry => entry.site == site)
}

// The decided sites, with the latest first.
pub fn Ledger.sites(self) -> List<Site> {
  claim every site in result {
    not site.entries.is_empty() and site.entries == @tied_to(site.id)
  }

  claim every entry in @entries {
    entry.site is none or any site in result { entry.site == site.id }
  }

  claim result.all_distinct(site => site.id)

  var sites = List<Site>()
  for site, entries in @entries.group_by(entry => entry.site) {
    if site is some(id) { sites.push(Site { id, entries }) }
  }

  sites.sorted_by(site => -site.id)
}

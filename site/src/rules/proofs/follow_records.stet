// If a line has no partner, each new line like it has another, so there are too few of those.
part of follow_records

pub spec fn are_dropped(dropped: [Row], saved: [Entry], survivors: [Text]) -> Bool {
  (every entry in saved {
    dropped.has(entry.row) == (entry.row.record is not none and not survivors.has(entry.row.id))
  })
    and dropped.size
      == saved.count(entry => entry.row.record is not none and not survivors.has(entry.row.id))
}

// However many old rows read alike under a record, as many new ones do.
pub spec fn has_heirs(earlier: [Entry], rows: [Row]) -> Bool {
  every row: Row {
    row.record is none or earlier.count(entry => reads_like(entry.row, row)) == copies(rows, row)
  }
}

proof fn finds_their_lines(
  ledger: Ledger,
  was: Map<Text, LineKey>,
  rows: [Row],
  now: Map<Text, LineKey>,
  before: [LineKey?],
  after: [LineKey?],
  partners: [Size?],
) {
  require are_keys_of(before, ledger.entries.map(entry => entry.row), was),
    are_keys_of(after, rows, now)
  require are_pairs(partners, before, after), leaves_no_pair(partners, before, after)
  claim every i, entry in ledger.entries {
    if not entry.row.is_plan() and has_its_line(entry.row, ledger.entries, was, rows, now) {
      partners[i] is not none
    }
  } by {
    spec own = before[i]
    count_alike(rows, row => has_same_line(row, now, entry.row, was), after, line => line == own)
    if partners[i] is none { too_few_lines(partners, before, after, i, own) }
  }
}

spec fn are_keys_of(lines: [LineKey?], rows: [Row], by_id: Map<Text, LineKey>) -> Bool {
  lines.size == rows.size and every i, row in rows {
    lines[i] == if row.is_plan() { none } else { by_id.get(row.id) }
  }
}

proof fn too_few_lines(
  partners: [Size?],
  before: [LineKey?],
  after: [LineKey?],
  at: Int,
  own: LineKey?,
) {
  require are_pairs(partners, before, after), leaves_no_pair(partners, before, after)
  require 0 <= at < before.size, own is not none, before[at] == own, partners[at] is none

  claim after.count(line => line == own) < before.count(line => line == own)

  spec (olds, news) = (range_list(0, before.size), range_list(0, after.size))
  spec taken = news.filter(j => after.get(j) == some(own))
  spec takers = olds.filter(i => before.get(i) == some(own) and i != at)
  pigeonhole(taken, j => j, takers.map(i => Int(partners[i] else 0)))
  count_differs_at(
    olds,
    at,
    i => before.get(i) == some(own),
    i => before.get(i) == some(own) and i != at,
  )
  count_alike(news, j => after.get(j) == some(own), after, line => line == own)
}

pub proof fn count_alike<A: Exact, B: Exact>(xs: [A], f: fn(A) -> Bool, ys: [B], g: fn(B) -> Bool) {
  require xs.size == ys.size, every i, x in xs { f(x) == g(ys[i]) }
  claim xs.count(f) == ys.count(g)

  if xs.size > 0 { count_alike(xs[..xs.size - 1], f, ys[..xs.size - 1], g) }
}

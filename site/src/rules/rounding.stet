// Rounds the chart's figures for a briefing, so that the steps still add up to the gap.
import json { Json }
import ./waterfall { Bar }

pub table Rounding | title: Str | unit: Int {
  exact            | "Exact"    | 1
  tens             | "Tens"     | 10
  hundreds         | "Hundreds" | 100
}

pub Rounding is Json

// The same bars with the same parts, between rounded totals.
pub fn rounded(bars: [Bar], rounding: Rounding) -> List<Bar> {
  require not bars.is_empty(), are_joined(bars)
  claim result.size == bars.size
    and every i, bar in result { bar.step == bars[i].step and bar.parts == bars[i].parts }

  // The steps lead from one rounded total to the other, and stay on the chart's scale.
  claim is_nearest(result[0].from, bars[0].from, rounding)
  claim is_nearest(result[bars.size - 1].to, bars[bars.size - 1].to, rounding)
  claim are_joined(result)
  claim every i, bar in result {
    is_near(bar.to - bar.from, bars[i].to - bars[i].from, rounding)
  }

  // No loss is shown as a gain or the other way round, and no change is made up.
  claim every i, bar in result {
    (bar.to >= bar.from or bars[i].to < bars[i].from)
      and (bar.to <= bar.from or bars[i].to > bars[i].from)
  }

  claim if rounding == :exact { result == bars }

  totals = round_totals([bars[0].from] + bars.map(bar => bar.to), rounding)

  // The claim for Exact is slow to prove without this.
  prove rounding != :exact or every i in 0..bars.size { totals[i + 1] == bars[i].to }
  List.filled_by(bars.size, i => Bar { ..bars[i], from: totals[i], to: totals[i + 1] })
}

// Each bar begins where the last one ended, and none goes below zero.
fn are_joined(bars: [Bar]) -> Bool {
  claim result == every i, bar in bars {
    bar.from >= 0 and bar.to >= 0 and (i == 0 or bar.from == bars[i - 1].to)
  }

  for i, bar in bars {
    if bar.from < 0 or bar.to < 0 or (i > 0 and bar.from != bars[i - 1].to) { return false }
  }

  true
}

// These spell out the units, so that they can judge the table's.
spec fn is_round(shown: Int, rounding: Rounding) -> Bool {
  match rounding {
    :exact => true
    :tens => shown % 10 == 0
    :hundreds => shown % 100 == 0
  }
}

// A half goes up.
spec fn is_nearest(shown: Int, exact: Int, rounding: Rounding) -> Bool {
  is_round(shown, rounding) and match rounding {
    :exact => shown == exact
    :tens => shown - 5 <= exact < shown + 5
    :hundreds => shown - 50 <= exact < shown + 50
  }
}

spec fn is_near(shown: Int, exact: Int, rounding: Rounding) -> Bool {
  is_round(shown, rounding) and match rounding {
    :exact => shown == exact
    :tens => shown - 10 < exact < shown + 10
    :hundreds => shown - 100 < exact < shown + 100
  }
}

// `exact` has the running total before each step, and after the last. Rounding each of those would
// add up too, but could show a drop of 2 as 100 beside a drop of 98 as 0. So every step is rounded
// up, and then the most overstated ones are rounded down instead, until the last total is right.
fn round_totals(exact: [Int], rounding: Rounding) -> List<Int> {
  proved require not exact.is_empty() and every total in exact { total >= 0 }
  claim follows(result, exact, rounding)
  claim is_nearest(result[exact.size - 1], exact[exact.size - 1], rounding)

  (unit, last) = (rounding.unit, exact.size - 1)
  var shown: List<Int> = [rounding.nearest(exact[0])]
  for step in 1..exact.size {
    invariant shown.size == step and follows(shown, exact[..step], rounding)
    invariant shown[step - 1] - exact[step - 1] >= shown[0] - exact[0]

    shown.push(shown[step - 1] + (exact[step] - exact[step - 1]).ceil_div(unit) * unit)
  }

  while shown[last] > rounding.nearest(exact[last]) {
    invariant follows(shown, exact, rounding) and shown[last] >= rounding.nearest(exact[last])

    spec before = shown
    step = most_overstated(shown, exact)
    for at in step..exact.size {
      invariant shown.size == exact.size and every i, total in shown {
        total == before[i] - if step <= i < at { unit } else { 0 }
      }

      shown[at] -= unit
    }
  }

  shown
}

spec fn follows(shown: [Int], exact: [Int], rounding: Rounding) -> Bool {
  shown.size == exact.size
    and is_nearest(shown[0], exact[0], rounding)
    and every at, total in shown {
      total >= 0
        and is_round(total, rounding)
        and (at == 0 or is_near(total - shown[at - 1], exact[at] - exact[at - 1], rounding))
    }
}

fn Rounding.nearest(self, places: Int) -> Int { (places + @unit / 2).floor_div(@unit) * @unit }

// Gives a step by the position of the total that it leads to. It passes over any step that has a
// total of zero after it, since rounding that one down would take the chart below zero.
fn most_overstated(shown: [Int], exact: [Int]) -> Size {
  proved require shown.size == exact.size and shown.size > 0
  spec last = shown.size - 1
  proved require every at, total in shown {
    (at > 0 and total != 0) or total - exact[at] < shown[last] - exact[last]
  }

  claim 0 < result <= last and excess(shown, exact, result) > 0
  claim every at in result..shown.size { shown[at] != 0 }

  first = (shown.find_last_where(total => total == 0) else 0) + 1
  var most = first
  for step in first..shown.size {
    invariant first <= most <= last
    invariant excess(shown, exact, most) > 0
      or shown[step - 1] - exact[step - 1] <= shown[first - 1] - exact[first - 1]

    if excess(shown, exact, step) > excess(shown, exact, most) { most = step }
  }

  most
}

fn excess(shown: [Int], exact: [Int], step: Size) -> Int {
  (shown[step] - shown[step - 1]) - (exact[step] - exact[step - 1])
}

import ./sites { Step }

// The first total, each step's change and the last total, once they're rounded.
fn figures(promised: Int, changes: [Int], rounding: Rounding) -> List<Int> {
  var bars = List<Bar>(), from = promised
  for at, change in changes {
    bars.push(Bar { step: Step.all[at], from, to: from + change, parts: [] })
    from += change
  }

  shown = rounded(bars, rounding)
  [shown[0].from] + shown.map(bar => bar.change()) + [shown[shown.size - 1].to]
}

test "each figure goes to the nearest multiple, when those add up" {
  changes: List<Int> = [-181, 0, -113, -311, 0, 91, 0]
  expect figures(1003, changes, :exact) == [1003, -181, 0, -113, -311, 0, 91, 0, 489]
  expect figures(1003, changes, :tens) == [1000, -180, 0, -110, -310, 0, 90, 0, 490]
  expect figures(1003, changes, :hundreds) == [1000, -200, 0, -100, -300, 0, 100, 0, 500]
  expect figures(1051, [-2, -98], :hundreds) == [1100, 0, -100, 1000]
}

test "a total's half goes up" {
  expect figures(1250, [-200], :hundreds) == [1300, -200, 1100]
  expect figures(1249, [-199], :hundreds) == [1200, -100, 1100]
  expect figures(5, [-1], :tens) == [10, -10, 0]
  expect figures(0, [0], :hundreds) == [0, 0, 0]
}

test "the step that's closest to a half gives way, so that the steps add up" {
  expect figures(1000, [-130, -145, -140], :hundreds) == [1000, -100, -200, -100, 600]
  expect figures(1000, [-170, -155, -160], :hundreds) == [1000, -200, -100, -200, 500]
}

test "the running total stays on the scale" {
  expect figures(140, [-60, -80, 45, 46], :hundreds) == [100, 0, -100, 0, 100, 100]
}

type Small = Int where 0 <= it <= 300

test "the figures add up, and a larger drop never shows as less than a smaller one" (
  drops: [Small; 4],
  gains: [Small; 2],
  left: Small,
  surveyed: Small,
  rounding: Rounding,
) {
  promised = left + drops.sum()
  changes =
    drops.map(drop => -drop) + gains.map(gain => Int(gain)) + [surveyed - left - gains.sum()]
  shown = figures(promised, changes, rounding)
  expect shown[..8].sum() == shown[8]
  for i, change in changes {
    expect shown[i + 1] % rounding.unit == 0 and (shown[i + 1] - change).abs() < rounding.unit
    expect shown[..i + 1].sum() >= 0
  }

  for i, larger in drops {
    for j, smaller in drops {
      if larger > smaller { expect shown[i + 1] <= shown[j + 1] }
    }
  }
}

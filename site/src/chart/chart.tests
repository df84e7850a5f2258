// What's painted in the bars is checked by test/painted_bars.py.
import test_tabs { BoundingBox, BrowserTab, css, open_tab }
import ../helpers { figures, paste_lists }

with test_tabs

// A county whose buildings are all alike, and all decided.
fn decided_county(buildings: Size, promised: Int, found: Int) -> BrowserTab {
  var plan = "Name,Address,Capacity", survey = "Name,Address,Capacity"
  for n in 1..=buildings {
    plan.add("\nShelter {n},{n} Main St,{promised}")
    survey.add("\nShelter {n},{n} Main St,{found}")
  }

  tab = open_tab("/")
  tab.set_reduced_motion(true)
  paste_lists(tab, plan, survey)
  for button in ["To do ({buildings})", "Accept the {buildings} clear"] { tab.click(button) }
  tab
}

// Every title, figure, note and axis label is inside the chart, with some space beside it.
fn expect_clear_labels(tab: BrowserTab, width: Int) {
  tab.resize(width, 900)
  chart = tab.bounding_box(css(".chart"))

  // An axis label's box includes its grid line, which runs behind the notes.
  for labels in [".grid span", ".chart :is(.title, .figure, .note)"] {
    boxes = tab.bounding_boxes(css(labels))
    expect boxes.filter(box => box.x < chart.x or box.x + box.width > chart.x + chart.width) == []
    for i, box in boxes {
      padded = BoundingBox { ..box, x: box.x - 3.0, width: box.width + 6.0 }
      expect boxes[..i].filter(other => other.overlaps(padded)) == []
    }
  }

  expect not tab.overflows_horizontally(css("html, .chart :is(.label, .note, .grid span)"))
}

// As percentages of the promised bar.
fn right_edges(tab: BrowserTab, selector: Str) -> List<F64> {
  whole = tab.bounding_box(css(".tone-promised .bar"))
  tab.bounding_boxes(css(selector))
    .map(box => ((box.x + box.width - whole.x) * 100.0 / whole.width).round())
}

test "a large county's figures and axis labels are whole and apart" {
  set_time_limit(120s)
  tab = decided_county(400, 500, 200)
  expect figures(tab) == "200,000 0 0 −120,000 0 0 0 0 80,000"
  for width in [1400, 390] {
    expect_clear_labels(tab, width)
    expect tab.texts(css(".grid span")) == ["0", "50,000", "100,000", "150,000", "200,000"]

    // These labels end at their lines.
    expect right_edges(tab, ".grid span + span") == [25.0, 50.0, 75.0, 100.0]
    expect right_edges(tab, ".tone-surveyed :is(.bar, .piece:last-child)") == [40.0, 40.0]
  }
}

// Each total ends on a grid line, just past one or just short of one.
test "the labels are whole and apart, whatever the total and the window" {
  set_time_limit(120s)
  (buildings, promised) = each(
    (1, 5),
    (1, 100),
    (1, 5000),
    (1, 30_100),
    (1, 59_999),
    (1, 500_000),
    (1, 599_999),
    (1, 1_000_000),
    (6, 999_999),
    (100, 1_000_000),
  )
  tab = decided_county(buildings, promised, promised * 2 / 5)
  for width in [1400, 1100, 650, 390, 320] { expect_clear_labels(tab, width) }
}

import test_tabs { css, open_tab }
import ../helpers { figures, opening_figures, preview, rows_on_desk }

with test_tabs

test "a campus is offered with its reasons, and confirming it moves the chart as previewed" {
  tab = open_tab("/")
  expect rows_on_desk(tab) == "P2 P9 S2 S3"
  expect tab.texts(css(".rows .finding")) == ["900", "750", "410", "190"]
  expect tab.count(css(".spotlit")) == 4
  expect tab.texts(css(".reasons li")) == [
    "P2 and S2 have the same name and address.",
    "P2 and S3 have the same name and address.",
    "P2 and P9 have the same address under different names, so one name may be old.",
    "P9 looks like a second listing of P2, so the plan may count it twice.",
  ]

  expect preview(tab) == ["Double counts −750", "Smaller rooms −300"]
  tab.click("Tie to one site")
  expect figures(tab) == "7,370 −850 −990 −490 −320 +90 +340 −940 4,210"
}

test "a double click confirms just one match" {
  tab = open_tab("/")
  tab.double_click("Tie to one site")
  expect tab.is_visible("1 of 12")
}

test "a skipped match stays undecided, and the work goes on from the next" {
  tab = open_tab("/")
  tab.click("Skip for now")
  expect figures(tab) == opening_figures
  expect preview(tab) == ["Smaller rooms −80", "Unconfirmed −250"]
  tab.click("Tie to one site")
  expect rows_on_desk(tab) == "P12 P16 S5"
  for _ in 0..11 { tab.click("Skip for now") }
  expect rows_on_desk(tab) == "P2 P9 S2 S3"
}

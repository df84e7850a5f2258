import test_tabs { open_tab }
import ./helpers { downloaded, figures, opening_figures, paste_lists }

with test_tabs

test "undoing every decision asks first, and the example can be loaded again" {
  tab = open_tab("/")
  for button in ["More", "Undo every decision…", "Cancel"] { tab.click(button) }
  expect figures(tab) == opening_figures
  for button in ["More", "Undo every decision…", "Undo them all"] { tab.click(button) }
  expect figures(tab) == "7,370 0 0 0 0 0 0 −3,160 4,210"
  for button in ["More", "Load the example…", "Replace them"] { tab.click(button) }
  expect figures(tab) == opening_figures
}

test "the download steps from one total to the other" {
  tab = open_tab("/")
  paste_lists(tab, "Name,Cots\nElm High,600\nElm HS,500\nGrange,90", "Name,Cots\nElm HS Gym,310")
  tab.click("Tie to one site")
  campus = "P2 Elm High: 600 | P3 Elm HS: 500 (double count) | S2 Elm HS Gym: 310"
  expect downloaded(tab) == [
    "Step / Site / Places / Rows",
    "Promised /  / 1190 / ",
    "Double counts / Elm High / -500 / {campus}",
    "Smaller rooms / Elm High / -290 / {campus}",
    "Undecided / Grange / -90 / P4 Grange: 90",
    "Surveyed /  / 310 / ",
  ]
}

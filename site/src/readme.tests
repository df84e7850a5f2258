// A newcomer's first try has to go as README.md says.
import test_tabs { css, open_tab }
import ./helpers { figures, paste_lists }

const readme: Str = embed "../../README.md"

test "the example in README.md, pasted as it's shown, gives the figures that it shows"
    with test_tabs {
  [_, plan, _, survey, after] =
    readme.replace("```csv\n", "```").split_text("```").list() else panic("it shows two lists")
  tab = open_tab("/")
  paste_lists(tab, plan, survey)
  expect figures(tab) == "990 0 0 0 0 0 0 −410 580"
  for _ in 0..3 { tab.click("Tie to one site") }
  for button in ["Record as not in the plan", "Record as unconfirmed"] { tab.click(button) }

  table = after.cut_text("\n## ").0.lines().filter(line => line.starts_with("| "))
  expect tab.texts(css(".band .label"))
    == table[1..].map(line => line[2..].split_text(" | ").list()[..2].join(" "))
}

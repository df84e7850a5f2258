// Steps and questions that the page tests share.
import test_tabs { BrowserTab, css }

// Promised, closures, double counts, smaller, unconfirmed, larger, new, undecided and surveyed.
pub fn figures(tab: BrowserTab) -> Text { tab.texts(css(".band .figure")).join(" ") }

pub const opening_figures = "7,370 −850 −240 −190 −320 +90 +340 −1,990 4,210"

pub fn rows_on_desk(tab: BrowserTab) -> Text { tab.texts(css(".rows .row-id")).join(" ") }

pub fn preview(tab: BrowserTab) -> List<Text> { tab.texts(css(".match .effect")) }

pub fn add_row(tab: BrowserTab, query: Str) {
  tab.type("Tie another row to this site", query)
  tab.press("enter")
}

fn open_tray(tab: BrowserTab, position: Int) { tab.click(css("[role=tab]:nth-child({position})")) }

pub fn bring_up(tab: BrowserTab, title: Str) {
  open_tray(tab, 2)
  tab.click("Review {title}")
}

pub fn decided_sites(tab: BrowserTab) -> List<Text> {
  open_tray(tab, 3)
  tab.texts(css(".sites b"))
}

pub fn paste_lists(tab: BrowserTab, plan: Str, survey: Str) {
  tab.click("Paste your lists")
  tab.paste("The county plan", plan)
  tab.paste("The site survey", survey)
  tab.click("Use these lists")
}

// Opens the notes under the chart, if there are any, and reads them.
pub fn notes_on_lists(tab: BrowserTab) -> List<Text> {
  if tab.is_visible(css("figcaption details:not([open])")) { tab.click(css("figcaption summary")) }
  tab.texts(css("figcaption .remarks li"))
}

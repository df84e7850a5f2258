import test_tabs { BrowserTab, css, open_tab }
import ./helpers { bring_up, figures, give_meanings, paste_lists, record, replace_survey }

with test_tabs

test "a first visit shows the example's totals and steps" {
  tab = open_tab("/")
  expect tab.texts(css("h1"))
    == ["Sable County promises 7,370 shelter places. The survey found 4,210."]
  expect tab.texts(css(".band .label")) == [
    "Promised 7,370", "Closures −850", "Double counts −240", "Smaller rooms −190",
    "Unconfirmed −320", "Larger rooms +90", "New sites +340", "Undecided −1,990", "Surveyed 4,210",
  ]
}

// Measures a bar against the promised one, which is 7,370 places long, to the nearest ten.
fn drawn_span(tab: BrowserTab, selector: Str) -> (F64, F64) {
  (whole, box) = (tab.bounding_box(css(".tone-promised .bar")), tab.bounding_box(css(selector)))
  tens_per_pixel = 737.0 / whole.width
  start = (box.x - whole.x) * tens_per_pixel
  (start.round() * 10.0, (start + box.width * tens_per_pixel).round() * 10.0)
}

test "each bar is drawn from where the last one ended, with a block for each building" {
  tab = open_tab("/")
  expect drawn_span(tab, ".tone-closures .bar") == (6520.0, 7370.0)
  expect drawn_span(tab, ".tone-double_counts .bar") == (6280.0, 6520.0)
  expect drawn_span(tab, ".tone-smaller_rooms .bar") == (6090.0, 6280.0)
  expect drawn_span(tab, ".tone-unconfirmed .bar") == (5770.0, 6090.0)
  expect drawn_span(tab, ".tone-larger_rooms .bar") == (5770.0, 5860.0)
  expect drawn_span(tab, ".tone-new_sites .bar") == (5860.0, 6200.0)
  expect drawn_span(tab, ".tone-undecided .bar") == (4210.0, 6200.0)
  expect drawn_span(tab, ".tone-surveyed .bar") == (0.0, 4210.0)
  expect drawn_span(tab, "[data-tip='National Guard Armory: −500']") == (6870.0, 7370.0)
}

test "the grid is at its numbers, and the undecided rows are gray" {
  tab = open_tab("/")
  expect tab.texts(css(".grid span")) == ["0", "2,000", "4,000", "6,000"]
  expect drawn_span(tab, ".grid span:last-child").0 == 6000.0
  expect tab.texts(css(".tone-promised .note")) == ["The plan’s total, from 23 rows."]
  expect tab.count(css(".tone-promised .waiting")) == 15
}

test "an annex that nobody saw is never named as the building that closed" {
  tab = open_tab("/")
  paste_lists(tab, "Name,Cots\nElm High Annex,120\nElm High,300", "Name,Cots\nElm HS,closed")
  tab.click("Tie to one site")
  expect figures(tab) == "420 −300 0 0 −120 0 0 0 0"
  expect tab.texts(css(".tone-closures .note"))
    == ["Surveyors found 1 site closed. Elm High was to hold 300."]
  expect tab.texts(css(".tone-unconfirmed .note"))
    == ["Rooms at 1 site went unvisited. Elm High Annex has 120 left to check."]
}

test "the page fits a phone" {
  tab = open_tab("/")
  tab.resize(360, 740)
  tab.click(css(".band.tone-double_counts"))
  expect not tab.overflows_horizontally(css("html"))
  tab.click("Go to the matches")
  expect tab.bounding_box(css("#desk")).y < 100.0
}

test "the example can be worked to the end, which leaves a list of visits to make" {
  tab = open_tab("/")
  bring_up(tab, "First Baptist Church")
  tab.click("Take S21 out")
  tab.click("Record as unconfirmed")
  tab.click("Record as not in the plan")
  for _ in 0..12 { tab.click(css(".match .primary")) }
  expect figures(tab) == "7,370 −970 −1,310 −695 −1,040 +90 +490 0 3,935"
  expect tab.is_visible(
    "Visits here could confirm 1,040 more places, which would bring the total to 4,975."
  )
  expect tab.texts(css(".finished li")) == [
    "Magnolia Ridge High School 320",
    "Sable County Fairgrounds - Livestock Pavilion 250",
    "First Baptist Church 180",
    "Mt. Olive AME Church 110",
    "Lakeside Senior Center 100",
    "Odd Fellows Hall 80",
  ]
}

fn adds_up(tab: BrowserTab) -> Bool {
  text = figures(tab).replace(",", "").replace("−", "-")
  numbers = text.words().list().map(word => word.to_int() else panic("a figure is a number"))
  numbers[..8].sum() == numbers[8]
}

test "the figures on the page add up, whatever is clicked" {
  set_time_limit(120s)
  tab = open_tab("/")
  for _ in 0..10 {
    tab.run_random_steps(5)
    expect adds_up(tab)
  }
}

// Gives each number below 400 a made-up name that's unlike the others.
fn town(number: Int) -> Text {
  letters = "bcdfghjklmnpqrstvwxz"
  (first, second) = (Char(letters[number / 20]), Char(letters[number % 20]))
  "{first}a{second}o{first}e{second}"
}

// The plan promises 500 at each school. `gym` and `cafeteria` are the last cells of its two lines
// in the survey. Returns the plan, and the survey's lines without their headings.
fn four_hundred_schools(gym: Str, cafeteria: Str) -> (Text, Text) {
  var plan = "Name,Address,Capacity", rooms = ""
  for n in 0..400 {
    plan.add("\n{town(n)} High School,{n + 1} Main Street,500")
    rooms.add("\n{town(n)} HS,Gym,{n + 1} Main St,{gym}")
    rooms.add("\n{town(n)} HS,Cafeteria,{n + 1} Main St,{cafeteria}")
  }

  (plan, rooms)
}

test "a county of 400 schools and 800 rooms is reconciled" {
  set_time_limit(120s)
  (plan, rooms) = four_hundred_schools("300", "120")
  tab = open_tab("/")
  paste_lists(tab, plan, "Site,Room,Address,Cots{rooms}")
  for button in ["Tie to one site", "To do (399)", "Accept the 399 clear"] { tab.click(button) }
  expect figures(tab) == "200,000 0 0 −32,000 0 0 0 0 168,000"
}

test "a county of 400 schools and 800 rooms keeps its decisions through a meaning, a record and an edit" {
  set_time_limit(240s)
  (plan, rooms) = four_hundred_schools("200,Approved", "200,Approved")
  tab = open_tab("/")
  paste_lists(tab, plan, "Site,Room,Address,Cots,Status{rooms}")
  for button in ["To do (400)", "Accept the 400 clear"] { tab.click(button) }
  give_meanings(tab, [("Approved", "Open")])
  record(tab, "S801", "150")
  tab.click("Edit the lists")
  replace_survey(tab, "Site,Room,Address,Cots,Status\nLibrary,,,7,Approved{rooms}")
  tab.click("Use these lists")
  expect figures(tab) == "200,000 0 0 −40,050 0 0 0 +7 159,957"
}

test "saved work that sets an undecided row aside is refused, and the page says so" {
  tab = open_tab("/")
  tab.click("Tie to one site")
  saved = tab.stored(:local, "county") else panic("the decision was saved")
  tab.store(:local, "county", saved.replace(`"role":"counts"}`, `"role":"repeat"}`))
  expect tab.is_visible("The work saved in this browser can’t be read, so this is the example.")
}

test "saved work in which two rows share an id is refused" {
  tab = open_tab("/")
  tab.click("Tie to one site")
  saved = tab.stored(:local, "county") else panic("the decision was saved")
  tab.store(:local, "county", saved.replace(`"id":"S20"`, `"id":"P6"`))
  expect tab.is_visible("The work saved in this browser can’t be read, so this is the example.")
}

test "the browser asks before a reload just when there's unsaved work" {
  (buttons, would_lose): (List<Str>, Bool) = each(
    (["Take P9 out"], true),
    (["Paste your lists", "Fill in the example"], true),
    (["Take P9 out", "Tie to one site"], false),
    (["Paste your lists"], false),
    (["Paste your lists", "Fill in the example", "Cancel"], false),
    (["Paste your lists", "Fill in the example", "Use these lists"], false),
  )
  tab = open_tab("/")
  for button in buttons { tab.click(button) }
  tab.reload()
  expect tab.browser_messages().has("Leave site?") == would_lose
}

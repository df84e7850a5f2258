# Where the Cots Went

A county's plan promises thousands of shelter places, and the site survey finds far fewer. This page helps the emergency planner match the two lists, and charts why the number changed, building by building. It runs in the browser, saves there, and sends nothing anywhere.

It's written in Stet, whose pages are experimental. It has been tried only in Chromium.

    stet run --watch    # serves the page, and needs Node 22.15 or later
    stet prove          # proves the claims
    stet test           # runs the tests, some of which need Chromium
    stet test --scripts # also checks the bars in screenshots, and needs Python 3.9 or later
    stet release        # writes the site to site/dist

## Using it

The page opens partway through Sable County, which is invented.

1. **Paste your lists**, as cells from a spreadsheet or as CSV. Each needs headings for a name and a capacity, and may have a room, an address and notes. The survey may also have a status and a visit column. Row P9 is line 9 of the plan, and S4 is line 4 of the survey.
2. **Work through the matches.** Each gives its reasons, and what it would do to the chart. Take a row out, tie another in, or mark one as a repeat or as not visited. Under "To do", the clear ones can be accepted together.
3. **Select a step** to see the rows behind it. Any match can be undone there, or under "Decided".
4. **Print** the chart, or download it as a spreadsheet. When the surveyors go back, edit the lists: a decision is kept as long as all of its rows are unchanged.

## How a site's step is chosen

The planner says which rows belong together, and the step follows from the rows.

| The site has | Step |
|-|-|
| a plan row that's marked as a repeat | Double counts, for that row |
| a plan row that's marked as not visited | Unconfirmed, for that row |
| more places than its other plan rows promise | Larger rooms, or New sites if it has no plan row |
| no survey row, or a room that wasn't visited | Unconfirmed, for the whole shortfall |
| only rooms that were found closed | Closures |
| any other shortfall, even if one of its rooms has closed | Smaller rooms |

The brief left these open:

- Larger rooms have a step of their own, so that gains don't hide losses.
- The promised total keeps its double counts, since that's what the county promised. The surveyed total drops when a room is marked as surveyed twice. Until then, the chart says how many of its places look like repeats.
- A survey line that's repeated word for word counts once from the start.
- A status has to say plainly that a building is closed. "Closed?", "road closed" and anything else that's unclear are read as not visited, with a note under the chart. Only English words are known.

## Which column holds the places

A column could hold the places if its heading says cots, places, capacity, spaces, beds, occupancy, cap or people. When a list has several, their headings are shown under it with none chosen, and the lists are refused until the planner picks one. The notes under the chart name it. Her pick is saved, and lasts through edits for as long as that heading is there, wherever it moves. Columns that share a heading are numbered.

## Whether a row was visited

Where the survey has a column that says whether or when someone went, a row is visited only if that cell is a plain yes or just a date. Anything else, a blank included, is not visited, whatever the status and the number say. When that sets aside a closure or a number, a note under the chart gives the line and what the cell said.

- **A plain yes** is Yes, Y, X, True, 1, Done, Complete, Completed, Visited, Revisited, Surveyed, Inspected or a check mark. It doesn't overrule a status or a note that makes the row not visited.
- **A date** is a real day and month, with or without a year or a time, such as 3/14, 2026-04-03 or April 3, 2026. It isn't compared with today's.
- **Such columns** have headings like "Visited", "Inspected?", "Survey date" and "Inspection date". A column of places or notes is never one, and nor is "Next visit", "Fire inspection date" or a bare "Date". "Visit status" is one only if another column has the status, and "Room surveyed" only if another has the room.
- **With several,** whether comes before when, and when before who. A who column that stands alone, such as "Visited by", sets a row aside only if it plainly says no, or is blank beside a closure. So does any other lone column about a visit, such as "Visit type".

Without such a column, only certain phrases are known, such as "not visited" and "no access". A closure whose note puts that another way is still charted as closed.

## Work that an earlier version saved

It opens with the figures and the decisions that it had, since the lists are read again only when the planner edits them and uses them. Until then, a note points out each row that would now be read differently. If a list needs a pick, she's asked for it at that edit.

## The rules, and how they're checked

The proofs are in site/src/rules and site/src/reading. They cover any rows and any decisions, for calls that return.

**The steps add up exactly to the gap.** Proved: they start at the promised total, each begins where the last ended, and they end at the surveyed total. Each is the sum of the sites or rows listed behind it. Undecided rows are in no step but their own, which has no decided ones. That the page draws and downloads these numbers is only tested, and so is the choice between larger rooms and new sites.

**No room counts twice.** A row is stored once, with one site or none. Proved: a decision never takes a row from another site, a survey row that's marked as a repeat adds nothing, and a site's double count is exactly its plan rows that are so marked. Whether two rows are the same room is the planner's call. Spotting them for her, even when one is already decided, is guesswork that's only tested.

**A building nobody visited is unconfirmed, and never closed.** Proved: a site is a closure only if it has a survey row that says closed, and so do all its others but for repeats. A site with no visit is unconfirmed, apart from its double counts. One with an unvisited room is unconfirmed, and is neither closed nor smaller. A closure is never more than the site's promise, less its plan rows that are marked as repeats or as not visited. Once a visit cell is judged not to show a visit, its row is read as neither a closure nor a count. Finding that column, judging its cell, and reading "closed" or "not visited" from pasted text are only tested, and nothing stops the planner from tying a building to the wrong survey row.

**Undoing one match leaves the others alone.** Proved: that site's rows become undecided, and every other row keeps its site and its marks. That each button undoes the right site is only tested, as is carrying decisions over to edited lists.

**The totals come from the picked column.** Proved: of several columns that could hold the places, none is chosen but the one that was picked. Finding those columns, reading the numbers from the chosen one, and keeping the pick are only tested.

**A bar looks as long as its figure says.** This is only tested. Blocks that are too thin to tell apart merge, and a script checks in screenshots that the bars show their color from end to end, for counties of up to 900 buildings. Page tests check that no figure or label touches another or is cut off, in windows from 320 to 1,400 wide.

The page tests read back the figures, the notes and the rows, and measure the bars. They also cover reloads, two tabs, double clicks, random clicks, a phone's width and a county of 1,200 rows. The printout has only been looked at.

## The code

| In site/src | |
|-|-|
| rules/ | Rows, sites, the ledger of decisions, and the chart's sums |
| reading/ | From pasted text to rows |
| matching/ | Suggestions, from names, addresses, rooms and notes about old names |
| chart/, desk/, lists/ | The chart, the matching desk and the dialog for pasting |
| sample/ | Sable County's two lists |
| county.stet | The saved state, and what's derived from it |

The page uses Stet's look, data table, dialog, tabs, menus, tooltips, combobox, uploads and icons. Stet has no chart, so that's drawn here. It leaves out these parts:

- **Toasts.** Decisions come quickly, and toasts would pile up over the desk's buttons. One line on the desk has the latest decision and its Undo.
- **MultiSelect.** A tied row needs its address, its number and a choice of how it counts, which a chip can't hold. A plain combobox adds the rows.
- **CodeField.** The lists are pasted and seldom edited, and have no syntax to color.
- **Panes.** The chart and the desk scroll with the page, and stack on a phone.
- **Shortcuts.** The focus stays on the main button, so Enter already works through the queue.

# Where the Cots Went

A county's plan promises thousands of shelter places, and the site survey finds far fewer. This page helps the emergency planner match the two lists, and charts why the number changed, building by building. It runs in the browser, saves there, and sends nothing anywhere.

It's written in Stet, whose pages are experimental. It has been tried only in Chromium.

    stet run --watch    # serves the page, and needs Node 22.15 or later
    stet prove          # proves the claims
    stet test           # runs the tests, some of which need Chromium
    stet test --scripts # also checks the bars in screenshots, and needs Python 3.9 or later
    stet release        # writes the site to site/dist

## Using it

The page opens partway through Sable County, which is invented.

1. **Paste your lists**, as cells from a spreadsheet or as CSV. Each needs headings for a name and a capacity, and may have a room, an address and notes. The survey may also have a status, a visit column and sign-offs. Row P9 is line 9 of the plan, and S4 is line 4 of the survey.
2. **Work through the matches.** Each gives its reasons, and what it would do to the chart. Take a row out, tie another in, or mark one as a repeat or as not visited. Under "To do", the clear ones can be accepted together. A match isn't clear if its names or addresses disagree, or if a row outside it looks like the same site, as one at the same address does. Nor is it if one of its rooms is closed and another wasn't visited, or if one could be the total of the others.
3. **Select a step** to see the rows behind it. Any match can be undone there, or under "Decided".
4. **Say what the survey found.** Give its statuses a meaning under the lists, or record a finding of your own on any survey row, from the desk or from the rows behind a step.
5. **Print** the chart, exact or rounded for a briefing, or download it as a spreadsheet. When the surveyors go back, edit the lists: a decision is kept as long as all of its rows are unchanged. An edit takes in what another tab saves meanwhile, and warns if both have changed the same list.

Lists that are still being typed, a record that's half filled in and a match that's half arranged aren't saved, so the page asks before a reload loses them, or before another match takes that one's place. Decisions and records are saved at once, but a browser that's killed can lose the last minute's.

## How a site's step is chosen

The planner says which rows belong together, and the step follows from the rows.

| The site has | Step |
|-|-|
| a plan row that's marked as a repeat | Double counts, for that row |
| a plan row that's marked as not visited | Unconfirmed, for that row |
| more places than its other plan rows promise | Larger rooms, or New sites if it has no plan row |
| no survey row, or a room that wasn't visited | Unconfirmed, for the whole shortfall |
| only rooms that were found closed | Closures |
| any other shortfall, even if one of its rooms has closed | Smaller rooms |

The brief left these open:

- Larger rooms have a step of their own, so that gains don't hide losses. A gain is Larger rooms even if the site's only plan row is marked as not visited.
- A closed room that's tied with an unvisited one is in Unconfirmed. So a match that has both, repeats aside, needs a look. Its reason names the closed room, which is charted as a closure only if it's a site of its own. One that's "Doubtful" or "Only in the survey" keeps that label, and has the same reason.
- The promised total keeps its double counts, since that's what the county promised. The surveyed total drops when a room is marked as surveyed twice. Until then, the chart says how many of its places look like repeats.
- A plan row that's marked as a repeat or as not visited is listed behind that step, even if it promises nothing.
- Several sheets can be pasted as one list. It's refused if their headings put the columns in different places.
- A line of CSV may leave off its last cells. So under "Name,Capacity,Town", the line "Elm,1,200" promises 1 place in a town called 200, with no note. Cells from a spreadsheet aren't affected.
- A plan row's Not visited mark goes when a survey row for that same room joins its match, whoever set the mark and whatever the row found. The row's part is then guessed afresh, and the planner can set the mark again. Her other marks stay. A room that the survey calls something else, or a count of the whole building, doesn't remove it.
- Undoing a site and tying a new row in gives what "Reopen it and combine" gives. But an undo brings the site's marks back to the desk only if no other match is half arranged there, and only until a reload.
- A survey line that's repeated word for word counts once from the start.
- A status has to say plainly that a building is closed. "Closed?", "road closed" and anything else that's unclear are read as not visited, with a note under the chart, unless the planner gives them a meaning. Only English words are known.
- Of two headings with the same word, the plainer is used, so "Site name" beats "Former name". Some that are about something else, such as "Road status" and "Team name", are never used. The dialog lists the columns that are.
- Any column of notes, comments or remarks can set a closure aside, by saying that nobody went or by sounding like hearsay. A row shows only one of them.
- After an edit, rows that read the same are paired with the old ones in order, even an "Unnamed site" that's now below another building. If too few are left for all of their sites, the older sites get them.

## Totals

The words for a total are total, totals, subtotal and sum. In either list, a room with one of them anywhere in it, such as "Total places" or "Shelter total", is treated as "Total" is.

- A line such as "Elm High, Total" is left out, with a note, if that campus's rooms come before it and have at least as many places. Otherwise it's a row, and like "Whole building" it's offered with the rooms marked as repeats.
- A line with a word for a total in its name and no address is left out, with a note. That includes "Total Fitness", since "Total north" looks just the same. So is one whose name is only such a word, as "County total" is, or that has no name and such a word as its room or as the whole of another cell.
- A match needs a look if one survey row's count, above 0, equals the sum of all its other survey rows, repeats aside, and at least two of those have places. The reason names that row, and nothing is marked for that reason alone. A match that's "Doubtful" or "Only in the survey" keeps that label, and has the same reason.

**These limits remain:**

- A total under other words, such as "Combined", counts on top of its rooms until the planner marks it as surveyed twice. Its match can still be clear if it isn't the exact sum, covers only some of the rooms, or has only one room with places beside it. The plan's rows aren't checked for sums.
- A real room with such a word, such as "Total Fitness studio", is taken for a total. So is one room's own "Gym total". Give it another name.

## Which column holds the places

A column could hold the places if its heading says cots, places, capacity, spaces, beds, occupancy, cap or people. When a list has several, their headings are shown under it with none chosen, and the lists are refused until the planner picks one. The notes under the chart name it. Her pick is saved, and lasts through edits for as long as that heading is there, wherever it moves. Columns that share a heading are numbered.

## Which column holds the status

The heading usually says, as "Status" and "Status (open/closed/no access)" do. But if a survey column that would go unread has a cell that says just "Open", "No access", "Not visited" or a known word for a closure, the lists are refused until the planner picks the column that holds the status. She's offered each such column, the one that would have been used, and "None of these", with nothing chosen. A column with no heading is offered by its number. She isn't asked about a heading that's known to be about something else, such as "Road status" or "Team name".

Her pick is saved, and the notes under the chart name it. It lasts through edits for as long as that heading is there, wherever it moves. "None of these" lasts while the headings that she turned down are all there, and no other would be offered. A second sheet has to have the picked column in the same place.

**In these cases she isn't asked, so a closed or unvisited building can still count in full:**

- No cell of the unread column says just one of those words. "Flooded", "Closed for repairs" and "Closed?" don't.
- The column is read as something else. "Demolished" beside a number changes nothing in the notes, or under a lone column about the visit, such as "Visit outcome".
- Its heading has a word for another subject, as "Status after road repairs" does.
- Another such column is added while her pick of a column lasts. It's offered in the dialog, but the lists don't wait.

Only one column holds the status, so a closure that's only in one that she didn't pick isn't read.

## Whether a row was visited

Where the survey has a column that says whether or when someone went, a row is visited only if that cell is a plain yes or just a date that has come. Anything else, a blank included, is not visited, whatever the status and the number say. When that sets aside a closure or a number, a note under the chart gives the line and what the cell said.

- **A plain yes** is Yes, Y, X, True, 1, Done, Complete, Completed, Visited, Revisited, Surveyed, Inspected or a check mark. It doesn't overrule a status or a note that makes the row not visited.
- **A date** is a real day and month, with or without a year or a time, such as 3/14, 2026-04-03 or April 3, 2026. Where day and month could be either way round, the month is first, and a two-digit year is in this century.
- **A date has come** unless its year, month and day are after today, which is the planner's own date when she uses the lists. A time of day is ignored, and a date with no year is always a visit.
- **Such columns** have headings like "Visited", "Inspected?", "Survey date" and "Inspection date". A column of places or notes is never one, and nor is "Next visit", "Fire inspection date" or a bare "Date". "Visit status" is one only if another column has the status, and "Room surveyed" only if another has the room.
- **Seen, On site and Walkthrough** make such headings too, as in "Seen?" and "Walkthrough date", unless the heading is about something else, as "Generator on site" is. "Seen by" is a who column.
- **A column that asks the opposite,** such as "Not visited", "No walkthrough" or "Reason not visited", makes a row not visited unless its cell is blank or a plain no.
- **With several,** whether comes before when, a day before a time, and when before who. Of two that ask the same, one made of Seen, On site or Walkthrough comes last. A who column that stands alone, such as "Visited by", sets a row aside only if it plainly says no, as "Nobody" and "Cancelled" do, or is blank, hearsay or a date to come beside a closure. So does any other lone column about this visit, such as "Visit type", but not one about the next.

The figures never move just because a day has passed. A booked row is read again only when she next uses the lists, and until then a note says that it would now be read differently. The page can't tell whether a booking was kept, so once its day has come, any use of the lists takes it for a visit, unless the row has a record.

**Verified, Confirmed and Checked** may be a sign-off at the office, so they do less. Where the survey has no column for whether or when, a closure stands only if each such cell is a plain yes or a date that has come. Otherwise its row is not visited, with the same note. They never set a number aside. "Date checked" and "Verified on site" are sign-offs. "ADA verified", "Checked by" and "Not verified" aren't read, and "Verified capacity" is a column of places.

With no column for whether or when, only certain phrases are known, such as "not visited" and "no access". In any cell of a line, they set its closure aside. Any cell that begins by saying it outright, as "Not visited - road out" does, sets a number aside too, whatever the status. A closure whose note puts it another way is still charted as closed.

## What a status means

The dialog lists the statuses in the survey's status column, with the unclear ones first. Those that differ only in capitals or spacing are one, but "Closed?" isn't "Closed". The planner may give each the meaning Open, Closed or Not visited, even if it's a known word. Its rows are then read as if they had that word, so a visit column, a sign-off or a note can still set them aside. A line under the chart gives the meanings in use.

- **These can't be given one:** a blank, hearsay such as "Reportedly closed", and a status that says nobody went. That covers "No access" and "Not visited", and also "Pending", "Scheduled", "Locked", "Unknown", "N/A", "Skipped", "Postponed" and "Cancelled". A word that's written in place of the number isn't a status here. Such a row can take a record.
- **A meaning is saved** when she uses the lists, and lasts while any line has that status, even a line that's left out.
- **It keeps every decision,** except that of a site with a row that it turns into a total that's left out. But saving one is a use of the lists, so any row with a note that it would now be read differently is read again too. That takes a booking whose day has come for a visit, and can drop its decision, unless Not visited is recorded on it first. The dialog counts each decision that's dropped.
- **When a meaning and the survey change together,** a row is unchanged if it reads as it did, or as its old line would with the new meanings. So she can retype "Closed" as "Open" and remove that meaning at once.

## Recording a finding

On any survey row, she can record a whole number of places from 0 to 1,000,000, Closed, or Not visited. A number or Closed needs who went and the day of the visit, no later than her today. Not visited needs neither, and keeps whatever she gives. A record overrules the line's cells and any meaning, until she replaces or removes it. It changes no decision, no undo removes it, and it never changes which lines are rows. So **a building that the survey omits still needs a line there** before anything can be recorded for it.

- **Wherever the row is listed,** it gives her finding, the day, who went and what the survey said. It has no note on how it was read, but for one on a missing name. The download lists it even if its site is just as promised. A line under the chart gives the number of records, and the surveyed total without them.
- **Through an edit,** a record follows its line while the name, room, address, places, status, visit and note cells are unchanged, and its row then counts as unchanged. The visit cells are those of the visit or who column that's in use, and of any that asks the opposite. A sign-off isn't one. The note cells are those of every column of notes.
- **A line with no name is unchanged only under the same building,** which is the name and the address that its row is listed under. So correcting either of those drops the record. For an "Unnamed site" with no address, it's the building above the line.
- **Lines that are alike pair in order.** If the survey's text is untouched, each line pairs only with itself.
- **Otherwise it's dropped,** as it is if its line becomes a total that's left out, and the dialog names it first. The decision then stays only if the survey's own reading of the row is unchanged.

## Rounding for a briefing

A choice above the chart shows it as Exact, or in Tens or Hundreds. It's saved with the work, and lasts through any use of the lists, even the first paste over the example. New work, earlier work and "Load the example" open as Exact. It changes no row, decision, meaning or record.

- **The two totals** go to the nearest ten or hundred, and a half goes up.
- **Each step** is a multiple of the unit, is off by less than one unit, and the steps still add up exactly to the gap that's shown. They go to the nearest multiple if those add up. Otherwise the ones that are closest to a half go the other way, and the running total is never taken below zero. Of the four kinds of drop, a larger never shows as less than a smaller, though two that are equal may differ.
- **The bars** are drawn at the rounded figures. A step that shows 0 has no bar, but keeps its annotation and can be selected.
- **The headline and the sentence under it** use those figures, with "about". The totals are said to agree only if the exact ones do. If they only round alike, it says which is larger, "by less than" the unit. The largest drop is the one that's really largest, and isn't mentioned if it shows 0.
- **A line under the chart** says how it's rounded. It's printed, and the choice isn't.
- **These stay exact:** the annotations, tooltips, rows behind a step and their heading, desk, notes, line on records and download.

## Work that an earlier version saved

It opens with the figures and the decisions that it had, since the lists are read again only when the planner edits them and uses them. Until then, a note points out each row that would now be read differently or left out, and any list that would now be refused. If a list needs a pick, she's asked for it at that edit.

## The rules, and how they're checked

What's proved holds for any lists and any decisions, whenever the page gives an answer. The claims are in site/src/rules, site/src/reading, chart/bands.stet, matching/roles.stet and project.stet. Three things are only tested, and every rule below relies on them:

- **Making sense of the pasted text.** That's splitting it into lines and cells, finding the headings, choosing the columns, and recognizing a word, a number or a date. The proofs take all of that as given, so a list that's misread gives a chart that adds up and is still wrong. REVIEWS.md has such lists. Check the dialog's count of rows and its columns against your own.
- **The page itself.** No claim covers what's drawn, printed, downloaded or saved, or county.stet, which hands the saved work and today's date to the rules.
- **Which rows are the same building.** The suggestions are guesswork, even the clear ones, and nothing stops the planner from tying the wrong rows.

**The steps add up exactly to the gap.**
- Proved: they start at the promised total, each begins where the last ended, and they end at the surveyed total. Each is the sum of what's listed behind it. A site is behind each of its steps exactly once, with all of its rows and its own share, and is behind no other. An undecided row is behind Undecided exactly once, and nowhere else. Laying out the chart keeps those figures and rows.
- Only tested: the headline, the annotations, and the rows listed behind the two totals.

**Rounded figures add up too, and rounding changes nothing else.**
- Proved: each total is the nearest multiple, with a half going up. Each step is a multiple, is off by less than one unit, and never shows a loss as a gain, a gain as a loss or no change as either. The steps lead from one total to the other without going below zero, and keep their exact rows and annotations. Exact gives the figures as they were. Making the choice changes no row, decision, meaning or record, and using the lists doesn't change the choice.
- Checked as the page runs: that the exact running total is never below zero, which that proof relies on.
- Only tested: which steps are rounded up and which down, that a larger drop never shows as less than a smaller, the headline and the sentence under it, and that the desk and the download stay exact.

**A site's steps follow from its rows.**
- Proved: the whole table under "How a site's step is chosen", with each step's places. A site is in a step when the table says so, and only then.
- Only tested: that the desk's preview is the site that confirming makes.

**No room counts twice.** The proof is about rows. A room that's on two lines counts twice until the planner marks one as a repeat, unless the survey repeats it word for word.
- Proved: no two rows share an id, and a row has one site or none. A decision never takes a row from another site. It's refused only if it has no rows, one of them is already decided, or a repeat has nothing to repeat. A survey row that's marked as a repeat adds nothing, and Double counts are exactly the places of the plan rows that are so marked.
- Checked as the page runs: that a list's line numbers rise, which the proof about ids relies on. Saved work is refused if two rows share an id, an undecided row has a mark, or a site has a number that's yet to be given out.
- Only tested: that a survey line that's repeated word for word counts once.

**A building nobody visited is unconfirmed, and never closed.** The page knows of a visit only from a record, or from the columns and words that it recognizes. It takes a booking whose day has come for a visit.
- Proved of the chart: a site is a closure just when it has survey rows and all of them are closed, repeats aside. A site with no visit is unconfirmed, apart from its double counts. A site with an unvisited room that isn't a repeat is unconfirmed, and is neither closed nor smaller. All the places of a plan row that's marked as not visited are in Unconfirmed.
- Proved of visits: a row is read as not visited if its visit cell shows no visit, or it's marked under a heading like "Not visited". A date with a year shows a visit just when it isn't after today.
- Proved of closures: a row is read as closed only if its whole status is a word for a closure or has the meaning Closed. With no status, its number or its note has to be such a word. It's never read as closed if a note has a known phrase for no visit or for hearsay, or a sign-off that's in use shows no visit. If no column says whether or when someone went, a known phrase for no visit in any cell rules it out too.
- Proved of meanings: they overrule none of that. A meaning never applies to a blank status, or to one with a known phrase for no visit or for hearsay.
- Proved of records: a number or a closure is accepted just when its row is still there, and it has who went and a day no later than today.
- Checked as the page runs: that saved work has no recorded number or closure without a day and a name.
- Only tested: that a plain closure or count is taken at its word, that a sign-off sets no number aside, a lone who column, and setting a number aside for what another cell says.

**A record changes only its own row's finding, and never a decision.**
- Proved: making, replacing or removing one leaves every row's site and marks, and every other row, as they were. Its row then has just the finding, day and name that she gave, or else the survey's reading again. The total without records is the sum of the survey's own counts, but for rooms that are marked as surveyed twice.
- Only tested: reading the form, and what the notes say of a recorded row.

**A meaning keeps the decisions.** Saving one is a use of the lists, so the rule on editing them applies too.
- Proved: the meaning itself drops a site's decision only if one of its lines is no longer read as a row. A recorded row that stays keeps its finding.
- Only tested: that each site keeps its own rows when a meaning makes some read alike, that a row is read just as if it had the word, which statuses count as one, that "Pending" and the like can't be given a meaning, and how long a meaning lasts.

**Undoing one match leaves the others alone.**
- Proved: that site's rows become undecided and keep their records, and every other row keeps its site and its marks.
- Only tested: that each button undoes the right site, and that a double click undoes no other.

**When rows join a match, only a Not visited mark can go.**
- Proved: of the marks that the desk holds as hers, each other one stays, and none is added.
- Only tested: which Not visited marks go, which marks of a reopened site are taken for hers, and that an undo and a tie give what combining gives.

**The figures change only when the planner does something.** This is only tested, by opening the page a week later, and on work that an earlier version saved.

**Editing the lists keeps the decisions and the records whose rows are unchanged.** This is proved of the whole of a use of the lists, whatever records and meanings there are, in rules/unchanged.stet. It assumes that the saved survey's lines and headings can still be found.
- Proved of records: one is kept, with its finding, day and name, if its line is still a row with the same cells under the same building, and so are all the others that were like it. None is made up, altered or doubled, or goes to a line whose cells differ. Any that isn't kept is reported as dropped.
- Proved of buildings: a record that's kept is on a row with the name and the address that its row had. If the survey is untouched, it's on the very same line.
- Proved of decisions: a site keeps its rows and marks if each row is unchanged. A row is unchanged if its record is kept. Otherwise it has to read as it did, or as its old line would with the new meanings. So a booking whose day has come can count as changed, though its line is untouched. If several old lines read that way, with either set of meanings, there must still be a row for each. A row that loses its record is judged by the survey's own reading.
- Also proved: no site is kept in part, and none is made up. Once meanings and records have been followed, a site is dropped only if the undecided rows couldn't make it again.
- Only tested: which of several rows that read the same a site gets, which site wins when they're too few, which cells are a line's, which building an "Unnamed site" is below, and the order in which alike lines pair. A page test also sends a survey of over 200,000 characters through the dialog.

**The totals come from the picked column.**
- Proved: when she uses her lists, the rows that are charted are just those that are read from them on that day, but for the findings that she has recorded. A plan row promises the number in the picked column, or nothing if that's no number. A survey row that's read as counted has the number in that column. If only one column could hold the places, it's used without a pick. A pick is saved as long as its heading is among the choices.
- Only tested: that a list with only one such column isn't refused for want of a pick. Work that an earlier version saved isn't covered until it's edited.

**No plain status goes unread unless she's asked.**
- Proved: a survey is used only if each cell that's plainly a status is in a column that's read, or else the status comes from just the column that she picked, or from none if she said so. That leaves out headings that come again, and those known to be about something else.
- Only tested: which cells and headings those are, which columns are offered, how long a pick lasts, and that a survey isn't refused when there's nothing to ask.

**No line is lost in silence.** This is proved only of the lines that the text is split into. Two stray quotation marks, such as ditto marks, can join lines into one with no note. That's bug 2 in REVIEWS.md.
- Proved: but for the headings and blank lines, each line becomes exactly one row or has a note, and no row is made up. A row has its line's room, and its name and address if the line has a name. A line is left out only if it's above the headings, is a total, has a word like "cots" and no readable number where its places would be, or repeats an earlier line of the survey.
- Proved of totals: a line with an address, whose name is more than a word for a total, is left out as a total only if its own campus's rooms above it have at least as many places. "Elm High, Total" is judged by the earlier rows named Elm High at that address. Any other line is a total only if it has a word for one, and that's its whole name or it lacks a name or an address.
- Only tested: that a real total is left out, that a row that's the sum of others needs a look, the name and address of a line that has no name, that a good list isn't refused, that a row that's set aside has a note, and what the notes say.

**A bar looks as long as its figure says.** This is only tested. Blocks that are too thin to tell apart merge, and a script checks in screenshots that the bars show their color from end to end, for counties of up to 900 buildings. Page tests check that no figure or label touches another or is cut off, in windows from 320 to 1,400 wide.

The page tests read back the figures, the notes and the rows, and measure the bars. They also cover reloads, two tabs, double clicks, random clicks, a phone's width and a county of 1,200 rows. They check that the lines on rounding, records and meanings are printed, but the printout's layout has only been looked at.

## The code

| In site/src | |
|-|-|
| rules/ | Rows, sites, records, the ledger of decisions, what an edit keeps, and the chart's sums and rounding. The longer lemmas are in rules/proofs/ |
| reading/ | From pasted text to rows, and what its statuses mean |
| matching/ | Suggestions, from names, addresses, rooms and notes about old names |
| chart/, desk/, lists/ | The chart, the matching desk and the dialog for pasting |
| records/ | The form for a record, and the line that shows one |
| sample/ | Sable County's two lists |
| county.stet | The saved state, and what's derived from it |

The page uses Stet's look, data table, dialog, tabs, menus, tooltips, combobox, uploads and icons, and the look's segmented buttons for the rounding. Stet has no chart, so that's drawn here. It leaves out these parts:

- **Toasts.** Decisions come quickly, and toasts would pile up over the desk's buttons. One line on the desk has the latest decision and its Undo.
- **MultiSelect.** A tied row needs its address, its number and a choice of how it counts, which a chip can't hold. A plain combobox adds the rows.
- **A data table for the statuses.** They're a few fields of a form, in an order that mustn't be sorted away.
- **CodeField.** The lists are pasted and seldom edited, and have no syntax to color.
- **Panes.** The chart and the desk scroll with the page, and stack on a phone.
- **Shortcuts.** The focus stays on the main button, so Enter already works through the queue.

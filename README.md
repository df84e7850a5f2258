# Where the Cots Went

A county's plan promises thousands of shelter places, and the site survey finds far fewer. This page helps the emergency planner match the two lists, and charts why the number changed, building by building. It runs in the browser, saves there, and sends nothing anywhere.

## Starting it

The page is written in Stet, whose pages are experimental, and it has been tried only in Chromium. Run the first of these commands, and open the address that it prints.

    stet run --watch    # serves the page, and needs Node 22.15 or later
    stet prove          # proves the claims
    stet test           # runs the tests, some of which need Chromium
    stet test --scripts # also checks the bars in screenshots, and needs Python 3.9 or later
    stet release        # writes the site to site/dist

## A first county

The page opens partway through Sable County, which is invented. To chart a county of your own, click "Paste your lists". Paste this as the county plan:

```csv
Name,Address,Capacity
Elm High School,12 Elm Street,600
Oak Hall,5 Oak Ave,90
Oak Hall,5 Oak Avenue,90
Ash Church,7 Ash Rd,150
Pine Lodge,3 Pine Way,60
```

Paste this as the site survey, and click "Use these lists":

```csv
Name,Room,Address,Cots,Status
Elm HS,Gym,12 Elm St,300,Open
Elm HS,Cafeteria,12 Elm St,120,Open
Oak Hall,,5 Oak Ave,90,Open
Ash Church,,7 Ash Rd,,Demolished
Birch Library,,9 Birch St,70,Open
```

The whole gap of 410 places starts in Undecided. The desk then offers five matches, one at a time, each with its reasons and what it would do to the chart. Click "Tie to one site" three times, then "Record as not in the plan", and then "Record as unconfirmed". The chart now shows these figures:

| Step | Places | Why |
|-|-|-|
| Promised | 990 | That's the sum of the plan's five rows. |
| Closures | −150 | Ash Church was demolished. |
| Double counts | −90 | The plan lists Oak Hall twice. |
| Smaller rooms | −180 | Elm High's two rooms hold 420 of its 600. |
| Unconfirmed | −60 | Nobody visited Pine Lodge. |
| Larger rooms | 0 | No site holds more than it promised. |
| New sites | +70 | Birch Library isn't in the plan. |
| Undecided | 0 | Every row has been decided. |
| Surveyed | 580 | That's the sum of the survey's counts. |

Select a step to see the rows behind it. You can print the chart, exact or rounded for a briefing, or download it as a spreadsheet. When the surveyors go back, click "Edit the lists" or record what they found on a row.

With real lists, check the dialog's count of rows and the columns that it used against your own, and read the [known limits](#known-limits).

## What is proved, and what is only tested

What's proved holds for any lists and any decisions, whenever the page gives an answer. Three things are only tested, and everything below relies on them:

- **Making sense of the pasted text is only tested.** That means splitting it into lines and cells, finding the headings, choosing the columns, and recognizing a word, a number or a date. A list that's misread gives a chart that adds up and is still wrong.
- **The page itself is only tested.** No claim covers what's drawn, printed, downloaded or stored, or county.stet, which hands the saved work and today's date to the rules.
- **The suggestions are guesswork,** even the clear ones, and nothing stops the planner from tying the wrong rows.

**The steps add up exactly to the gap.** It's proved that they lead from the promised total to the surveyed one, and that each is the sum of what's listed behind it. A site is behind just the steps that [the table](#how-a-sites-step-is-chosen) gives it, once each, with all of its rows and its own share. An undecided row is behind Undecided once, and nowhere else. The headline, the annotations, the rows behind the two totals and the desk's preview are only tested.

**Rounded figures add up too.** It's proved that each total is the nearest multiple, and that each step is a multiple that's off by less than one unit. A loss never shows as a gain, a gain as a loss, or no change as either. Exact gives the figures as they were, and the choice changes nothing else that's saved. That the exact running total is never below zero is checked as the page runs. Which steps go up and which go down is only tested.

**No row counts twice.** It's proved that no two rows share an id, that a row has one site or none, and that a decision never takes a row from another site. A match is refused only for the three reasons under [Matching](#matching). A survey row that's marked as a repeat adds nothing, and Double counts are exactly the plan rows that are so marked. The proof is about rows, so a room that's on two lines can count twice until one is marked. That a line that's repeated word for word counts once is only tested.

**A building that nobody visited is unconfirmed, and never closed.** The page knows of a visit only from a record, or from the columns and words that it recognizes. Given those, this much is proved:

- A site is a closure just when it has survey rows and all of them are closed, repeats aside. A site with no visit, or with an unvisited room that isn't a repeat, is behind Unconfirmed and is neither closed nor smaller.
- A row is read as not visited if its visit cell shows no visit, or if it's marked under a heading like "Not visited". A date with a year shows a visit just when it isn't after today.
- A row is read as closed only if its whole status is a word for a closure or has the meaning Closed. With no status, its number or its note has to be such a word.
- A row is never read as closed if a note has a known phrase for no visit or for hearsay, or if a sign-off that's in use shows no visit. With no visit column, a known phrase for no visit in any cell rules it out too.
- A meaning overrules none of that, and never applies to a blank status or to one with such a phrase.

It's only tested that a plain closure or count is taken at its word, and that a sign-off sets no number aside. So are a lone who column, a number that another cell sets aside, and the other rules for meanings.

**The totals come from the picked columns.** It's proved that after a use of the lists, the charted rows are just those that are read from them on that day, but for her records. Any places that a row promises or counts are the number in the picked column, or in the only one that could hold them. A survey is used only if every plain status is in a column that's read, or else the status comes from just where she said. That leaves out headings that come again, and those known to be about something else. Which columns are offered, how long a pick of the status lasts, and that a good list isn't refused are only tested.

**No line is lost in silence, once the text has been split into lines.** It's proved that each line but the headings and the blank ones becomes exactly one row or has a note, and that no row is made up. A row has its line's room, and its name and address if the line has a name. A line is left out only if it's above the headings, is a total, has a word like "cots" in place of its number, or repeats an earlier line of the survey. A line with an address, whose name is more than a word for a total, is left out as a total only if its own campus's rooms above it have at least as many places. That a real total is left out, the name of a line that has none, and what the notes say are only tested. Ditto marks can still lose a line before this point.

**An undo or a record leaves her other work alone.** It's proved that an undo makes just that site's rows undecided, and keeps their records. Making, replacing or removing a record changes only its own row's finding, and no decision. A recorded number or closure is accepted just when its row is still there, and it has who went and a day that has come. The total without records is the sum of the survey's own counts, repeats aside. When rows join a match, each mark that the desk holds as hers stays, unless it's Not visited. Which marks it holds, which Not visited ones go, reading the form, and that a button or a double click undoes the right site are only tested.

**An edit keeps the records and the decisions whose rows are unchanged.** This is proved of the whole of a use of the lists, whatever records and meanings there are, so long as the saved survey's lines and headings can still be found.

- A record is kept if its line is still a row with the same cells under the same building, and so are all the lines that were like it. None is made up, altered, doubled or moved to a row with another name or address, and any that isn't kept is reported.
- A site keeps its rows and marks if each row is [unchanged](#what-an-edit-keeps), and there's still a row for each old line that reads that way. No site is kept in part, and none is made up.
- Which cells are a line's, which building an "Unnamed site" is below, and how alike lines and rows are paired are only tested.

**These are checked as the page runs.** A list's line numbers have to rise, which the proof about ids relies on. Saved work is refused if two rows share an id, an undecided row has a mark, a site has a number that's yet to be given out, or a recorded number or closure lacks a day or a name.

**The rest is only tested.** Page tests read back the figures, the notes and the rows, and paste the example above from this file. They cover reloads, two tabs, double clicks, random clicks, earlier versions' work, opening the page a week later, and a county of 1,200 rows. They measure the bars, and check that no label touches another or is cut off in windows from 320 to 1,400 wide. A script checks in screenshots that the bars show their color from end to end, for up to 900 buildings. The printout's layout has only been looked at.

## The rules

### Pasting the lists

A list is pasted as cells from a spreadsheet, or as CSV. It needs headings for a name and a capacity, and may have a room, an address and notes. The survey may also have a status, a visit column and sign-offs. Row P9 is line 9 of the plan, and S4 is line 4 of the survey. Only English words are known.

- Of two headings with the same word, the plainer is used, so "Site name" beats "Former name". Some that are about something else, such as "Road status" and "Team name", are never used. The dialog lists the columns that are.
- Several sheets can be pasted as one list. It's refused if their headings put the columns in different places, or move a picked one. But that needs the later headings to be recognized, and some aren't (see the known limits).
- A line of CSV may leave off its last cells. A plan row whose number can't be read promises nothing, and has a note.
- A survey line that's repeated word for word counts once from the start.

### Picking a column

When the headings don't settle which column to use, the choices are shown under the list with none chosen, and the lists are refused until the planner picks one. Columns that share a heading are numbered, and one with no heading is offered by its number. Her pick is saved, and the notes under the chart name it. It lasts through edits for as long as that heading is there, wherever it moves.

- **She's asked for the places** when several headings in a list say cots, places, capacity, spaces, beds, occupancy, cap or people.
- **She's asked for the status** when a survey column that would go unread has a cell that says just "Open", "No access", "Not visited" or a known word for a closure. She's offered each such column, the one that would have been used, and "None of these". She isn't asked about a heading that's known to be about something else. Otherwise the heading says which it is, as "Status" and "Status (open/closed/no access)" do. Only one column ever holds the status.
- **"None of these" lasts** while the headings that she turned down are all there, and no other would be offered.

### Totals

The words for a total are total, totals, subtotal and sum. In either list, a room with one of them anywhere in it, such as "Total places" or "Shelter total", is treated as "Total" is.

- A line such as "Elm High, Total" is left out, with a note, if the earlier rows named Elm High at that address have at least as many places. Otherwise it's a row, and like "Whole building" it's offered with the rooms marked as repeats.
- A line with a word for a total in its name and no address is left out, with a note. That includes "Total Fitness", since "Total north" looks just the same. So is one whose name is only such a word, as "County total" is, or that has no name and such a word as its room or as the whole of another cell.

### What a status means

A status has to say plainly that a building is closed, as "Closed", "Demolished" and "Sold" do. With no status, such a word can stand in place of the number, or as the note beside a blank or a 0. "Closed?", "road closed" and anything else that's unclear are read as not visited, with a note under the chart.

The dialog lists the survey's statuses, with the unclear ones first. Those that differ only in capitals or spacing are one, but "Closed?" isn't "Closed". The planner may give each the meaning Open, Closed or Not visited, even if it's a known word. Its rows are then read as if they had that word, so a visit column, a sign-off or a note can still set them aside. A line under the chart gives the meanings in use.

- She can't give a meaning to a blank, to hearsay such as "Reportedly closed", or to a status that says nobody went. That covers "No access" and "Not visited", and also "Pending", "Scheduled", "Locked", "Unknown", "N/A", "Skipped", "Postponed" and "Cancelled". A word in place of the number isn't a status here. Such a row can take a record.
- A meaning is saved when she uses the lists. It lasts while any line has that status, even a line that's left out.

### Whether a row was visited

A visit column says whether or when someone went. Where the survey has one, a row is visited only if that cell is a plain yes or just a date that has come. Anything else, a blank included, is not visited, whatever the status and the number say. When that sets aside a closure or a number, a note under the chart gives the line and what the cell said.

- **A plain yes** is Yes, Y, X, True, 1, Done, Complete, Completed, Visited, Revisited, Surveyed, Inspected or a check mark. It doesn't overrule a status or a note that makes the row not visited.
- **A date** is a real day and month, with or without a year or a time, such as 3/14, 2026-04-03 or April 3, 2026. Where day and month could be either way round, the month is first, and a two-digit year is in this century.
- **A date has come** unless its year, month and day are after today, which is the planner's own date when she uses the lists. A time of day is ignored, and a date with no year is always a visit.
- **A visit column** has a heading like "Visited", "Inspected?", "Survey date" or "Inspection date". A column of places or notes is never one, and nor is "Next visit", "Fire inspection date" or a bare "Date". "Visit status" is one only if another column has the status, and "Room surveyed" only if another has the room.
- **Seen, On site and Walkthrough** make such headings too, as in "Seen?" and "Walkthrough date", unless the heading is about something else, as "Generator on site" is.
- **Only one is read,** even if it's about an older visit. Whether comes before when, and a day before a time. Of two that ask the same, one made of Seen, On site or Walkthrough comes last.

In any survey, two more kinds of column can set a row aside:

- **A column that asks the opposite,** such as "Not visited", "No walkthrough" or "Reason not visited", makes a row not visited unless its cell is blank or a plain no.
- **Any column of notes,** comments or remarks can set a closure aside, by saying that nobody went or by sounding like hearsay. A row shows only one of them.

Where there's no visit column, these count too:

- **A who column,** such as "Visited by" or "Seen by", sets a row aside only if it plainly says no, as "Nobody" and "Cancelled" do, or is blank, hearsay or a date to come beside a closure. So does any other lone column about this visit, such as "Visit type", but not one about the next.
- **A sign-off** is a column such as Verified, Confirmed or Checked, which may have been filled in at the office. A closure stands only if each such cell is a plain yes or a date that has come. Otherwise its row is not visited, with a note. A sign-off never sets a number aside. "Date checked" and "Verified on site" are sign-offs. "ADA verified", "Checked by" and "Not verified" aren't read, and "Verified capacity" is a column of places.
- **A known phrase,** such as "not visited" or "no access", sets a closure aside from any cell of its line. A cell that begins by saying it outright, as "Not visited - road out" does, sets a number aside too, whatever the status.

### Matching

The planner says which rows belong together. On the desk she can take a row out of a match, tie another in, or mark one as a repeat or as not visited. Under "To do", the clear matches can be accepted together. Any match can be undone from the rows behind a step, or under "Decided".

- A match is refused only if it has no rows, one of them is already decided, or a repeat has nothing to repeat.
- A match isn't clear if its names or addresses disagree, or if a row outside it looks like the same site, as one at the same address does.
- A match needs a look if it has a closed room and an unvisited one, repeats aside. Its reason names the closed room, which is charted as a closure only if it's a site of its own.
- A match also needs a look if one survey row's count, above 0, equals the sum of all its other survey rows, repeats aside, and at least two of those have places. Its reason names that row, and nothing is marked for that reason alone. In both cases, one that's "Doubtful" or "Only in the survey" keeps that label, and has the same reason.
- A plan row's Not visited mark goes when a survey row for that same room joins its match, whoever set the mark and whatever the row found. The row's part is then guessed afresh, and she can set the mark again. Her other marks stay. A room that the survey calls something else, or a count of the whole building, doesn't remove it.
- Undoing a site and tying a new row in gives what "Reopen it and combine" gives.

### How a site's step is chosen

The step follows from the site's rows.

| The site has | Step |
|-|-|
| a plan row that's marked as a repeat | Double counts, for that row |
| a plan row that's marked as not visited | Unconfirmed, for that row |
| more places than its other plan rows promise | Larger rooms, or New sites if it has no plan row |
| no survey row, or a room that wasn't visited | Unconfirmed, for the whole shortfall |
| only rooms that were found closed | Closures |
| any other shortfall, even if one of its rooms has closed | Smaller rooms |

- Larger rooms have a step of their own, so that one site's gain doesn't hide another's loss. A gain is Larger rooms even if the site's only plan row is marked as not visited.
- A plan row that's marked as a repeat or as not visited is listed behind that step, even if it promises nothing.
- The promised total keeps its double counts, since that's what the county promised. The surveyed total drops when a room is marked as surveyed twice. Until then, the chart says how many of its places look like repeats.
- Each bar is as long as its figure, and blocks that are too thin to tell apart merge.

### Recording a finding

On any survey row, from the desk or from the rows behind a step, she can record a whole number of places from 0 to 1,000,000, Closed, or Not visited. A number or Closed needs who went and the day of the visit, no later than her today. Not visited needs neither, and keeps whatever she gives.

A record overrules the line's cells and any meaning, until she replaces or removes it. It changes no decision, no undo removes it, and it never changes which lines are rows. So a building that the survey omits needs a line there before anything can be recorded for it.

Wherever the row is listed, it gives her finding, the day, who went and what the survey said. It has no note on how it was read, but for one on a missing name. The download lists it even if its site is just as promised. A line under the chart gives the number of records, and the surveyed total without them.

### What an edit keeps

Each click on "Use these lists" reads both lists again, even if she has only renamed the county or given a meaning. The dialog first counts the decisions that would be dropped, and names each record that would be.

**A record is kept while its line is unchanged,** and is still a row rather than a total that's left out. A line is unchanged if its name, room, address, places, status, visit and note cells are. The visit cells are those of the visit or who column that's in use, and of any that asks the opposite, but not a sign-off. The note cells are those of every column of notes. A line with no name also has to be under the same building, which is the name and the address that its row is listed under. For an "Unnamed site" with no address, that's the building above the line.

**A decision is kept while all of its rows are unchanged.** A row is unchanged if its record is kept. Otherwise the survey's or the plan's own reading of it has to be as it was, or as its old line would be with the new meanings. So she can retype "Closed" as "Open" and remove that meaning at once. A meaning by itself drops a decision only if it turns one of the site's rows into a total that's left out.

**Lines and rows that are alike pair with the old ones in order.** If the survey's text is untouched, a record stays on its own line. If too few alike rows are left for all of their sites, the older sites get them.

**A booking changes when its day comes.** The page can't tell whether it was kept, so the next use of the lists takes it for a visit, and can drop its decision. A record on the row prevents that, except in a campus with a total (see the known limits).

### Rounding for a briefing

A choice above the chart shows it as Exact, or in Tens or Hundreds. It's saved with the work, and lasts through any use of the lists, even the first paste over the example. New work, earlier work and "Load the example" open as Exact. It changes no row, decision, meaning or record.

- The two totals go to the nearest ten or hundred, and a half goes up.
- Each step is a multiple of the unit, is off by less than one unit, and the steps still add up exactly to the gap that's shown. They go to the nearest multiple if those add up. Otherwise the ones that are closest to a half go the other way, and the running total is never taken below zero. Of the four kinds of drop, a larger never shows as less than a smaller, though two that are equal may differ.
- The bars are drawn at the rounded figures. A step that shows 0 has no bar, but keeps its annotation and can be selected.
- The headline and the sentence under it use those figures, with "about". The totals are said to agree only if the exact ones do. If they only round alike, it says which is larger, "by less than" the unit. The largest drop is the one that's really largest, and isn't mentioned if it shows 0.
- A line under the chart says how it's rounded. That line is printed, and the choice isn't.
- The annotations, the tooltips, the rows behind a step and their heading, the desk, the notes, the line on records and the download stay exact.

### Saving

Decisions and records are saved at once. Lists that are still being typed, a record that's half filled in and a match that's half arranged aren't saved, so the page asks before a reload loses them. It also asks before another match takes a half-arranged one's place, but not before a use of the lists discards it (see the known limits). An edit of the lists takes in what another tab saves meanwhile, and warns if both have changed the same thing.

The figures change only when the planner does something. So work opens with the figures and the decisions that it had, even if a booked day has passed or an earlier version saved it. Until she next uses the lists, a note points out each row that would now be read differently or left out, and any list that would now be refused. If a list needs a pick, she's asked for it at that edit.

## Known limits

Most of these give a wrong chart with no warning. Each ends with what the planner can do about it.

- **Ditto marks lose lines,** since two stray quotation marks join everything between them into one cell. Write those cells out.
- **A thousands comma can go unnoticed** in a line of CSV that leaves off its last cells, so "Elm,1,200" under "Name,Capacity,Town" promises 1 place. Put the number in quotes, or paste from a spreadsheet.
- **A second sheet with other headings isn't always refused,** so "Sq ft, Max capacity" under "Capacity" promises square feet. Give every sheet the same columns before pasting.
- **The wrong column can name the buildings,** as "Building" does beside "School" or "Campus", and "Former name" does beside "Facility". Head the right one "Name".
- **The survey's own count is missed** under "Cot count" or "Surveyed count", and a "Plan capacity" beside it is used unasked. Head it "Cots".
- **A closed or unvisited building can count in full** if that's said outside the status column, and she isn't asked about a cell like "Flooded" or "Closed for repairs", the notes, a lone "Visit outcome", "Status after road repairs", or a column that's added while her pick lasts. Keep every finding in one column headed "Status".
- **An old visit can be read in place of this survey's,** as "Last inspected" is beside "Survey date". Delete the old column.
- **A booking is taken for a visit** once its day has come, and at once if it's written as "20-Apr", with the day first, or under a bare "Date". Keep bookings out of the survey, or record Not visited on the row.
- **Some ways to say that nobody went aren't known,** so a closure or a number stands beside the note "Did not go", and statuses like "Scheduled 4/20" and "To be visited" can be given a meaning. Write "Not visited".
- **Merged cells and stand-ins for a blank are taken at their word.** A status on a campus's first line doesn't reach its other rooms, 1/1/1900 is a visit, and a status of "-" lets a number count beside the note "No access", so give each line its own status and leave blanks blank.
- **A total can count as a building or a room,** as "Total shelter capacity, All sites", "Total" among the row numbers and "Combined" do. Only an exact sum of a site's survey rows is pointed out, so delete totals before pasting, or mark them as repeats.
- **A real room with a word for a total is taken for one,** as "Total Fitness studio" and one room's own "Gym total" are. Give it another name.
- **Rooms that read the same count once,** as three lines of "Classroom" do, or rooms 101 to 103 under "Room No.". Give each its own name, under "Room".
- **One room can count twice in a clear match** if it's spelled two ways, as "Multipurpose room" and "Multi-purpose room" are. Mark one as surveyed twice.
- **A clear match can close the wrong building,** since towns aren't read, "100 Main St N" passes for "100 Main St S", and "Grace Church School" for "Grace Church". Check the rows behind Closures, and split any wrong match.
- **An unvisited building is charted as smaller, or even closed,** if only its annex was surveyed, as with "Elm High" and "Elm High Annex". Mark its plan row as not visited.
- **A gain hides an unvisited room's places** at the same site, so Unconfirmed shows 0 for them. Mark that room's plan row as not visited.
- **A count of the whole building covers only one of the plan's rooms,** and the others are offered as not visited. Set them to "Counts".
- **Of two rows for one room, the lower is offered,** so an older closure beats a later visit, and a count that she records can be set aside as surveyed twice. Check both rows' marks on the desk, and set them by hand.
- **Using the lists discards a half-arranged match** without asking. Decide the match first.
- **A site's marks can be lost.** "Discard changes" after "Reopen it and combine" leaves it undecided, and an undo brings its marks back only until a reload and if no other match is half arranged, so be ready to set them again.
- **A record on a booked room doesn't always save its decision,** since the campus's total can come to be left out once that day has passed. Delete the total's line, and tie the site again.
- **The decision on an "Unnamed site" can pass to a line that reads the same** under another building. Give every line a name.
- **Rounding can overstate a small gap,** so in Hundreds 1,250 against 1,249 is "a gap of about 100". Use Tens or Exact.
- **A printed table lacks the rows that a search hides,** and doesn't say so. Clear the search before printing.
- **A browser that's killed can lose the last minute's work.** Check the latest decisions after a crash.

## The code

| In site/src | What it holds |
|-|-|
| rules/ | This has rows and their ids, sites, records, the ledger of decisions, and the chart's sums and rounding. The longer lemmas are in rules/proofs/. |
| reading/ | This turns pasted text into rows. |
| project/ | This has what's saved, which is the two lists with their picks, the ledger and the rounding. |
| matching/ | This makes suggestions from names, addresses, rooms and notes about old names. |
| chart/, desk/, records/ | These are the chart, the matching desk and the form for a record. |
| lists/ | This has the dialog for pasting, and the notes and captions under the chart. |
| sample/ | This has Sable County's two lists. |
| county.stet | This keeps the saved state in the browser, and derives the rest from it. |

**A list is read** by `read_list` in reading/paste.stet. It starts with sheet.stet, which gets the lines, the headings, the columns and the question about the status from the files of those names. Then refusals.stet may turn the list away, totals.stet leaves out its totals, and findings.stet judges each other line.

**An edit** is `Project.use_lists` in project/project.stet. Its three stages are follow_records.stet, follow_meanings.stet and carry_over.stet in rules/, and rules/unchanged.stet says what they have to keep between them.

The claims are in rules/, reading/, project/, chart/bands.stet and matching/roles.stet. The page tests share helpers.tests, and some folders have a fixtures.tests.

The page uses Stet's look, data table, dialog, tabs, menus, tooltips, combobox, uploads and icons, and the look's segmented buttons for the rounding. Stet has no chart, so that's drawn here. It leaves out these parts:

- **Toasts** would pile up over the desk's buttons, since decisions come quickly. One line on the desk has the latest decision and its Undo.
- **MultiSelect** has chips, which can't hold a tied row's address, its number and a choice of how it counts. A plain combobox adds the rows.
- **A data table** doesn't suit the statuses, which are a few fields of a form, in an order that mustn't be sorted away.
- **CodeField** isn't needed, since the lists are pasted and seldom edited, and have no syntax to color.
- **Panes** aren't needed, since the chart and the desk scroll with the page, and stack on a phone.
- **Shortcuts** aren't needed, since the focus stays on the main button, and Enter already works through the queue.

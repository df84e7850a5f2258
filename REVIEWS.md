# Reviews

Bugs 1, 3, 5, 8, 10 and 11 have since been fixed, and so has the false note in bug 6. The rest are open.

## 2027-01-08, at 0fe7580

I drove the page with tests that aren't committed, some in Chromium and the rest in the simulated browser. I tried some 50 pairs of untidy lists, edits under records, bookings a week later, two tabs, a double click on Undo, full storage, the download, the printout and a phone. A county of 4,000 rows went from pasting to a reload in 50 seconds. Sixty random ledgers in Tens and Hundreds all added up, and I found no bug in rounding.

Below, `→` is a tab, as in cells copied from a spreadsheet. Each suggestion is accepted, and steps that aren't named are 0.

### Bugs, worst first

**1. An edit moves a record and a decision to another building, with no warning.** The plan is Elm High, 12 Elm St, 600. The survey is:

    Name,Room,Address,Capacity,Status
    Elm High,Gym,12 Elm St,300,Open
    ,Cafeteria,,,Not visited

She ties the three rows, and records 120 on the Cafeteria. Then she pastes the surveyors' update:

    Name,Room,Address,Capacity,Status
    Elm High,Gym,12 Elm St,300,Open
    ,Cafeteria,,120,Open
    Birch Middle,Gym,9 Birch St,250,Open
    ,Cafeteria,,,Not visited

- Right: surveyed 670. Elm's line has changed, so the dialog should name the record as dropped. Nobody went to Birch Middle's cafeteria.
- Seen: the dialog names no record, and says "This keeps 1 of the 1 decision". "Birch Middle, Cafeteria" now has her 120 and is tied to Elm High, so the room counts twice: surveyed 790. If she had recorded Closed, Birch's cafeteria is shown as Closed, which SPEC.md rules out.

**2. Ditto marks lose a line, with no note.** The plan is:

    Name→Room→Address→Capacity
    Elm High→Gym→12 Elm St→400
    Elm High→Cafeteria→"→200
    Elm High→Library→"→100

- Right: promised 700 from three rows, or a refusal. README.md says that no line is lost in silence.
- Seen: promised 500 from two rows, with no note. The Cafeteria promises 100, at the address "200 Elm High Library". Ditto marks under Name do the same. Under a survey's Notes, the second building vanishes and is charted as Unconfirmed.

In 3 to 5 the plan is Elm School, 12 Elm St, 200 and Oak Hall, 5 Oak Ave, 90. Every match is called clear, and the only sign of trouble is the dialog's list of the columns used.

**3. An old column of statuses is used in place of the survey's own.**

    Name,Address,Capacity,Plan status,Survey result
    Elm School,12 Elm St,200,Active,Demolished
    Oak Hall,5 Oak Ave,40,Closed,Open

- Right: Closures −200, Smaller rooms −50, surveyed 40, or a question about which column to use.
- Seen: Closures −90, surveyed 200, with no note. The demolished school counts in full, and the open hall is said to have been found closed. "Roster status, Finding", "Old status, New status" and "2019 status, 2026 status" do the same.

**4. A visit from years ago closes a building that this survey never went to.**

    Name,Address,Capacity,Status,Last inspected,Survey date
    Elm School,12 Elm St,,Closed,3/2/2019,
    Oak Hall,5 Oak Ave,40,Open,,4/3/2026

- Right: Unconfirmed −200, Smaller rooms −50, surveyed 40. Elm's "Survey date" is blank, so README.md makes it not visited.
- Seen: Closures −200 with no note on Elm, Unconfirmed −90, surveyed 0. "Previously visited, Date visited" and "Visited 2019, Visited 2026" do the same.

**5. A plain column of statuses is passed over, so closed and unvisited buildings count in full.**

    Name,Address,Capacity,Status (open/closed/no access)
    Elm School,12 Elm St,200,Closed
    Oak Hall,5 Oak Ave,90,No access

- Right: Closures −200, Unconfirmed −90, surveyed 0, as under "Status".
- Seen: surveyed 290, and "The totals agree. Every row is accounted for.", with no note. Elm also counts in full under "Findings", "Results", "Outcome", "Open/Closed", "Status code", "Status on arrival" and "ShelterStatus".

**6. Once a booked day has come, a note says that a charted row is left out.** On 2027-03-01, the plan is Elm High, 12 Elm St, 600. The survey is:

    Name,Room,Address,Capacity,Survey date
    Elm High,Gym,12 Elm St,300,2027-02-01
    Elm High,Cafeteria,12 Elm St,120,2027-03-03
    Elm High,Total,12 Elm St,420,2027-02-01

She ties the four rows, records Not visited on the Cafeteria, and opens the page a week later.

- Right: a note that line 4 would now be read differently. README.md also says that the record saves the decision.
- Seen: the only note says of line 4 "It's the total of rooms that are listed above, so it's left out", though that line is the whole surveyed total of 420. When she renames the county, the dialog says that it keeps 0 of the 1 decision.

**7. Using the lists throws away a half-arranged match.** She takes a row out of the match on the desk, and then only renames the county. README.md says that the page asks before another match takes its place. It doesn't ask, and the suggestion is back as it was.

### For the owner to decide

README.md allows each of these, or gives it as a limit. I saw each, and each could hurt.

- **A booking becomes a closure.** A row is "Closed" with a Survey date two days off. A week later she renames the county, which drops its decision, and tying it again charts Closures −200, whether or not anyone went. On 2027-03-01, bookings written as "20-Apr", as day-first "02/04/2027" or under a bare "Date" are closures at once.
- **"Did not go" isn't a known phrase.** With that note and no visit column, "Closed" is a closure and a number is counted, with no note. "Did not go", "Scheduled 4/20", "Pending visit" and "To be visited" are also offered a meaning as statuses.
- **"Demolished" is ignored beside a number,** if it's in the notes, or under "Condition" while "Status" says "Visited". The building counts in full, with no note.
- **The survey's own count can be missed.** With "Plan capacity" and "Cot count", or "Planned capacity" and "Surveyed count", no pick is asked for. The plan's numbers are used, so both totals are 290 when 130 places are missing.
- **A total can count as a building.** "Total shelter capacity,All sites,290", or "Total" in a column of row numbers beside "2 sites", doubles the promised total, with no note.
- **One room can count twice in a clear match.** "Multipurpose room" and "Multi-purpose room" at one school, 150 each, give 300.
- **Three lines of "Classroom", 30 each, count as 30,** with notes. So do rooms 101 to 103 under "Room No.", in a match that needs a look.
- **In Hundreds, 1,250 against 1,249 is "a gap of about 100",** with a largest drop "of about 100" above the annotation "1 short". The ticket's rules require the step, but the sentence could give the real size.

## 2027-01-08, a second review, at 8ff9ccb

The code is as it was above, so I looked elsewhere, and the bugs' numbers go on from there. With tests that aren't committed, I tried the suggestions and their marks, adding survey lines to decided sites, reopening and undoing, the tables behind the steps, and some 50 more pairs of lists, mostly for names, addresses, campus totals and second sheets. The desk, the tables and the printout were in Chromium, and about half of the lists in the simulated browser.

These did no harm: a held Enter, double clicks on × and "Discard changes", names with accents or markup, time zones on both sides of the date line, 300 rooms in one school, 400 churches with one name, and renaming a county of 1,200 rows.

As above, `→` is a tab, each suggestion is accepted, and steps that aren't named are 0.

### Bugs, worst first

**8. A double click on "Undo match" undoes a second site.** On a first visit, she selects Promised, and double-clicks "Undo match" beside Magnolia Ridge High School.

- Right: 7 of the 8 decisions are left, as after a double click under "Decided". SPEC.md says that undoing one match leaves her other decisions alone.
- Seen: 6 are left. National Guard Armory is undone too, and Closures goes from −850 to −350. It's the same under Surveyed. With the whole example decided, a double click on Port Ellis High School under Smaller rooms also undoes Whitcomb Elementary. Short tables escaped.

**9. A building that nobody visited is charted as smaller, in a clear match.** The plan and the survey are:

    Name,Address,Capacity
    Elm High,12 Elm St,600
    Elm High Annex,12 Elm St,120

    Name,Address,Capacity,Status
    Elm High Annex,12 Elm St,100,Open

- Right: Unconfirmed −600, Smaller rooms −20, or at least a match that needs a look. The plan lists two buildings, and only the annex was visited. The page gives just that if the plan has the rooms "Main building" and "Annex".
- Seen: "Clear match", so it would be accepted with the rest. Smaller rooms −620, and "Elm High is 620 short". If the annex is "Demolished", the match needs a look, but offers Closures −720, and "Elm High was to hold 720".

**10. A room stays unconfirmed after the surveyors go back and count it.** The plan and the survey are:

    Name,Room,Address,Capacity
    Elm High,Gym,12 Elm St,400
    Elm High,Cafeteria,12 Elm St,200

    Name,Room,Address,Capacity,Status
    Elm High,Gym,12 Elm St,400,Open

She accepts the suggestion, and sets no mark herself. Later she adds `Elm High,Cafeteria,12 Elm St,150,Open` to the survey, clicks "Reopen it and combine", and ties the site.

- Right: Smaller rooms −50, as when the two lists are pasted afresh.
- Seen: "Clear match" with no warning, though the plan's Cafeteria is still marked as not visited. Unconfirmed −200, Larger rooms +150, and "Elm High, Cafeteria has 200 left to check". The desk sends the surveyors there again, to "bring the total to 750". It's the same if she undoes the site and ties the new row in, or adds a line and records a finding on it, as README.md advises.
- If the new line is `Elm High,Gym,12 Elm St,380,Open`, and she undoes the site and ties it in, both gyms count: surveyed 780, where combining gives 380. That card does say that the room "should count only once".

**11. A campus's total counts on top of its rooms, in a clear match.** The plan is Elm High, 12 Elm St, 600. The survey is:

    Name,Room,Address,Capacity
    Elm High,Gym,12 Elm St,300
    Elm High,Cafeteria,12 Elm St,120
    Elm High,Total places,12 Elm St,420

- Right: Smaller rooms −180, surveyed 420, as with "Total". README.md says that such a line is left out, or is offered with the rooms marked as repeats.
- Seen: "Clear match", Larger rooms +240, surveyed 840, with no note. Each room counts twice. "Shelter total", "Total usable", "Total (2 rooms)", "Combined" and "Both rooms" do the same, and so does "Elm High total" beside a blank name.

**12. A second sheet with other columns isn't refused.** The plan is Elm High, 12 Elm St, 600 and Oak Middle, 5 Oak Ave, 400. The survey is:

    Name→Address→Cots→Status
    Elm High→12 Elm St→600→Open
    Name→Address→Usable cots→Notes→Status
    Oak Middle→5 Oak Ave→400→→Demolished

- Right: a refusal, as README.md says, and as happens if line 3 has "Cots".
- Seen: the demolished school is a clear match, "As promised", and the surveyed total is 1,000. Line 3 is a site called "Name", and has the only note: "“Notes” isn’t a clear finding".
- In a plan, `Name→Address→Sq ft→Max capacity` under `Name→Address→Capacity` promises a school's 16,000 square feet as places. `Town→Name→Zip→Capacity` promises its ZIP code.

**13. The column that names the schools is passed over, so two schools become one.** The plan is Elm High, 12 Main St, 600 and Oak Middle, 90 Main St, 300. The survey is:

    School,Building,Address,Cots,Status
    Elm High,Gym,12 Main St,400,Open
    Elm High,Cafeteria,12 Main St,200,Open
    Oak Middle,Gym,90 Main St,300,Open

- Right: two sites, both as promised, and surveyed 900. "Site, Building" is read as a campus and its rooms.
- Seen: the rows are named "Gym", "Cafeteria" and "Gym". All five make one match, which needs a look: Double counts −600, Smaller rooms −100, surveyed 200. "Campus, Building" and "Site, Building name" lose the school's name too. Beside "Facility", the sites take their names from "Former name" or "Assessor name". The dialog does list the columns that it used.

### For the owner to decide

I saw each of these. README.md allows it or doesn't speak of it, and it could hurt.

- **A clear match can close the wrong building.** A demolished "First Baptist Church, 100 Main St" in Port Ellis closes the plan's one in Dunmore, since a Town column isn't read or shown. So it is with "100 Main St N" and "100 Main St S", "100 W 110th St" and "100 W 170th St", and "Grace Church" and a closed "Grace Church School" at one address.
- **Her own count can be set aside.** In the example, she records 300 on S9, Dunmore's gym, before deciding it. S9 then turns to "Surveyed twice", and the other team's 275 counts. A record on the second of two "No access" lines for one hall also counts for nothing, and the hall stays unconfirmed. The form doesn't warn.
- **An older closure beats a later visit.** One line has Oak Hall closed on 2026-03-01, and the next has it open with 90 on 2026-05-01. The match needs a look, but offers Closures −90, and the desk shows neither date.
- **"Discard changes" doesn't bring back a reopened site.** After "Reopen it and combine", it leaves the site undecided, without the marks that she had set.
- **A count of the whole building covers only one of the plan's rooms.** Gym 400 and Cafeteria 200 against "Whole building", 600, is offered as Unconfirmed −200 and Larger rooms +200, in a match that needs a look.
- **A gain hides an unvisited room's places.** Against the same plan, a gym of 620 and a cafeteria that's "Not visited" are a clear match, with Unconfirmed 0.
- **Merged cells and stand-ins for a blank are taken at their word.** If "Demolished" or "Not visited" is on a campus's first line alone, the numbers on its other lines count. A Survey date of 1/1/1900 is a visit, so its "Closed" is a closure. Beside the note "No access", a number counts if the status is "-", though not if it's blank.
- **A printed table can lack rows without saying so.** After a search, "Smaller rooms: −830 from 8 sites" is printed over one row, and the search box isn't printed.

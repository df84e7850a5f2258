# Reviews

## 2027-01-08, at 0fe7580

I drove the page with tests that aren't committed, some in Chromium and the rest in the simulated browser. I tried some 50 pairs of untidy lists, edits under records, bookings a week later, two tabs, a double click on Undo, full storage, the download, the printout and a phone. A county of 4,000 rows went from pasting to a reload in 50 seconds. Sixty random ledgers in Tens and Hundreds all added up, and I found no bug in rounding.

Below, `→` is a tab, as in cells copied from a spreadsheet. Each suggestion is accepted, and steps that aren't named are 0.

### Bugs, worst first

**1. An edit moves a record and a decision to another building, with no warning.** The plan is Elm High, 12 Elm St, 600. The survey is:

    Name,Room,Address,Capacity,Status
    Elm High,Gym,12 Elm St,300,Open
    ,Cafeteria,,,Not visited

She ties the three rows, and records 120 on the Cafeteria. Then she pastes the surveyors' update:

    Name,Room,Address,Capacity,Status
    Elm High,Gym,12 Elm St,300,Open
    ,Cafeteria,,120,Open
    Birch Middle,Gym,9 Birch St,250,Open
    ,Cafeteria,,,Not visited

- Right: surveyed 670. Elm's line has changed, so the dialog should name the record as dropped. Nobody went to Birch Middle's cafeteria.
- Seen: the dialog names no record, and says "This keeps 1 of the 1 decision". "Birch Middle, Cafeteria" now has her 120 and is tied to Elm High, so the room counts twice: surveyed 790. If she had recorded Closed, Birch's cafeteria is shown as Closed, which SPEC.md rules out.

**2. Ditto marks lose a line, with no note.** The plan is:

    Name→Room→Address→Capacity
    Elm High→Gym→12 Elm St→400
    Elm High→Cafeteria→"→200
    Elm High→Library→"→100

- Right: promised 700 from three rows, or a refusal. README.md says that no line is lost in silence.
- Seen: promised 500 from two rows, with no note. The Cafeteria promises 100, at the address "200 Elm High Library". Ditto marks under Name do the same. Under a survey's Notes, the second building vanishes and is charted as Unconfirmed.

In 3 to 5 the plan is Elm School, 12 Elm St, 200 and Oak Hall, 5 Oak Ave, 90. Every match is called clear, and the only sign of trouble is the dialog's list of the columns used.

**3. An old column of statuses is used in place of the survey's own.**

    Name,Address,Capacity,Plan status,Survey result
    Elm School,12 Elm St,200,Active,Demolished
    Oak Hall,5 Oak Ave,40,Closed,Open

- Right: Closures −200, Smaller rooms −50, surveyed 40, or a question about which column to use.
- Seen: Closures −90, surveyed 200, with no note. The demolished school counts in full, and the open hall is said to have been found closed. "Roster status, Finding", "Old status, New status" and "2019 status, 2026 status" do the same.

**4. A visit from years ago closes a building that this survey never went to.**

    Name,Address,Capacity,Status,Last inspected,Survey date
    Elm School,12 Elm St,,Closed,3/2/2019,
    Oak Hall,5 Oak Ave,40,Open,,4/3/2026

- Right: Unconfirmed −200, Smaller rooms −50, surveyed 40. Elm's "Survey date" is blank, so README.md makes it not visited.
- Seen: Closures −200 with no note on Elm, Unconfirmed −90, surveyed 0. "Previously visited, Date visited" and "Visited 2019, Visited 2026" do the same.

**5. A plain column of statuses is passed over, so closed and unvisited buildings count in full.**

    Name,Address,Capacity,Status (open/closed/no access)
    Elm School,12 Elm St,200,Closed
    Oak Hall,5 Oak Ave,90,No access

- Right: Closures −200, Unconfirmed −90, surveyed 0, as under "Status".
- Seen: surveyed 290, and "The totals agree. Every row is accounted for.", with no note. Elm also counts in full under "Findings", "Results", "Outcome", "Open/Closed", "Status code", "Status on arrival" and "ShelterStatus".

**6. Once a booked day has come, a note says that a charted row is left out.** On 2027-03-01, the plan is Elm High, 12 Elm St, 600. The survey is:

    Name,Room,Address,Capacity,Survey date
    Elm High,Gym,12 Elm St,300,2027-02-01
    Elm High,Cafeteria,12 Elm St,120,2027-03-03
    Elm High,Total,12 Elm St,420,2027-02-01

She ties the four rows, records Not visited on the Cafeteria, and opens the page a week later.

- Right: a note that line 4 would now be read differently. README.md also says that the record saves the decision.
- Seen: the only note says of line 4 "It's the total of rooms that are listed above, so it's left out", though that line is the whole surveyed total of 420. When she renames the county, the dialog says that it keeps 0 of the 1 decision.

**7. Using the lists throws away a half-arranged match.** She takes a row out of the match on the desk, and then only renames the county. README.md says that the page asks before another match takes its place. It doesn't ask, and the suggestion is back as it was.

### For the owner to decide

README.md allows each of these, or gives it as a limit. I saw each, and each could hurt.

- **A booking becomes a closure.** A row is "Closed" with a Survey date two days off. A week later she renames the county, which drops its decision, and tying it again charts Closures −200, whether or not anyone went. On 2027-03-01, bookings written as "20-Apr", as day-first "02/04/2027" or under a bare "Date" are closures at once.
- **"Did not go" isn't a known phrase.** With that note and no visit column, "Closed" is a closure and a number is counted, with no note. "Did not go", "Scheduled 4/20", "Pending visit" and "To be visited" are also offered a meaning as statuses.
- **"Demolished" is ignored beside a number,** if it's in the notes, or under "Condition" while "Status" says "Visited". The building counts in full, with no note.
- **The survey's own count can be missed.** With "Plan capacity" and "Cot count", or "Planned capacity" and "Surveyed count", no pick is asked for. The plan's numbers are used, so both totals are 290 when 130 places are missing.
- **A total can count as a building.** "Total shelter capacity,All sites,290", or "Total" in a column of row numbers beside "2 sites", doubles the promised total, with no note.
- **One room can count twice in a clear match.** "Multipurpose room" and "Multi-purpose room" at one school, 150 each, give 300.
- **Three lines of "Classroom", 30 each, count as 30,** with notes. So do rooms 101 to 103 under "Room No.", in a match that needs a look.
- **In Hundreds, 1,250 against 1,249 is "a gap of about 100",** with a largest drop "of about 100" above the annotation "1 short". The ticket's rules require the step, but the sentence could give the real size.

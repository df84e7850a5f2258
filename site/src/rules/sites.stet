// A site is the rows that the planner has tied together. She never picks its step, since that
// follows from what its rows say.
import json { Json }
import ./rows { Row }

// The steps from the promised total to the surveyed one, in the order that they're drawn.
pub table Step  | title: Str {
  closures      | "Closures"
  double_counts | "Double counts"
  smaller_rooms | "Smaller rooms"
  unconfirmed   | "Unconfirmed"
  larger_rooms  | "Larger rooms"
  new_sites     | "New sites"
  undecided     | "Undecided"
}

// The part that a row plays in its site.
pub type Role =
  | counts
  | repeat  // It's a room that another row of the same list already gives.
  | unseen  // It's one of the plan's buildings, and the site's survey rows don't cover it.

pub Role is Json

// A row, and the number of the site that it's tied to. That's none while it's undecided.
pub data Entry { row: Row, role: Role = :counts, site: Int? = none }
pub Entry is Json

// What the row adds to the surveyed total.
pub fn Entry.surveyed(self) -> Int {
  claim if @role == :repeat or @row.finding is not :counted(_) { result == 0 }
  claim if @role != :repeat and @row.finding is :counted(places) { result == places }

  if @role == :repeat { 0 } else { @row.counted() }
}

// What the row adds to the difference between the two totals.
pub fn Entry.change(self) -> Int { @surveyed() - @row.promised() }

fn Entry.promised_as(self, role: Role) -> Int {
  claim result == if @role == role and @row.finding is :promised(places) { places } else { 0 }

  if @role == role { @row.promised() } else { 0 }
}

fn Entry.is_evidence(self) -> Bool { @role != :repeat and not @row.is_plan() }

pub data Site { key id: Int, entries: List<Entry> }

fn Site.surveyed(self) -> Int { @entries.sum(entry => entry.surveyed()) }

fn Site.promised_as(self, role: Role) -> Int { @entries.sum(entry => entry.promised_as(role)) }

// How the survey's count differs from the promises that it can be compared with.
fn Site.difference(self) -> Int { @surveyed() - @promised_as(:counts) }

fn Site.has_plan_row(self, role: Role) -> Bool {
  @entries.any(entry => entry.row.is_plan() and entry.role == role)
}

fn Site.has_unvisited_room(self) -> Bool {
  @entries.any(entry => entry.is_evidence() and entry.row.finding == :unvisited)
}

// The step that explains the difference, or none if the survey found just what was promised.
fn Site.outcome(self) -> Step? {
  if @difference() > 0 {
    return if @entries.any(entry => entry.row.is_plan()) { :larger_rooms } else { :new_sites }
  }

  // The missing places may all be in the room that nobody saw.
  if @has_unvisited_room() or not @entries.any(entry => entry.is_evidence()) { return :unconfirmed }
  if @entries.all(entry => not entry.is_evidence() or entry.row.finding == :closed) {
    return :closures
  }

  if @difference() < 0 { :smaller_rooms } else { none }
}

// The places that a site adds to one step, where a loss is negative. A share can be nothing, as it
// is for a closed building that was never in the plan.
pub data Share { key step: Step, places: Int }

pub fn Site.shares(self) -> List<Share> {
  // It has one share in each step that its rows call for, and none in any other.
  claim every step: Step {
    result.count(share => share.step == step) == Int(belongs_in(@entries, step))
  }

  claim every share in result {
    belongs_in(@entries, share.step) and share.places == places_in(@entries, share.step)
  }

  // Each place that the site gains or loses is in exactly one step.
  claim result.sum(share => share.places) == @entries.sum(entry => entry.change())
  claim every share in result {
    if share.step is :larger_rooms | :new_sites { share.places > 0 } else { share.places <= 0 }
  }

  claim every share in result { share.step != :undecided }

  // The double counts are just the plan's rows that are marked as repeats.
  claim result.sum(share => if share.step == :double_counts { share.places } else { 0 })
    == -@entries.sum(entry => entry.promised_as(:repeat))

  // The places of a building that's marked as not visited are all unconfirmed.
  claim result.sum(share => if share.step == :unconfirmed { share.places } else { 0 })
    <= -promises_marked(@entries, :unseen)

  // A site is closed only if a surveyor found it closed, in every room that the survey lists.
  claim every share in result { share.step != :closures or was_found_closed(@entries) }

  // A closure never takes the places of a building that the survey didn't cover.
  claim every share in result {
    share.step != :closures or -share.places <= @entries.sum(entry => entry.promised_as(:counts))
  }

  // While one of its rooms is unvisited, a site is unconfirmed, and is neither closed nor smaller.
  claim if any entry in @entries { entry.role == :counts and entry.row.finding == :unvisited } {
    (any share in result { share.step == :unconfirmed })
      and every share in result { share.step is not :closures | :smaller_rooms }
  }

  // A site that nobody visited is unconfirmed, apart from what the plan counted twice.
  claim if every entry in @entries { entry.row.finding is :promised(_) | :unvisited } {
    (any share in result { share.step == :unconfirmed })
      and every share in result { share.step is :unconfirmed | :double_counts }
  }

  proof changes_by_role(@entries)
  outcome = @outcome()
  var shares = List<Share>()
  if @has_plan_row(:repeat) {
    shares.push(Share { step: :double_counts, places: -@promised_as(:repeat) })
  }

  if outcome is some(step) and step != :unconfirmed {
    shares.push(Share { step, places: @difference() })
  }

  unseen = @promised_as(:unseen)
  if outcome == :unconfirmed {
    shares.push(Share { step: :unconfirmed, places: @difference() - unseen })
  } else if @has_plan_row(:unseen) or @has_unvisited_room() {
    shares.push(Share { step: :unconfirmed, places: -unseen })
  }

  shares
}

// README.md's table, "How a site's step is chosen". It shares no helper with the code above.
pub spec fn belongs_in(entries: [Entry], step: Step) -> Bool {
  opaque

  has_plan_row = any entry in entries { entry.row.finding is :promised(_) }
  match step {
    :closures => was_found_closed(entries)
    :double_counts => has_plan_row_marked(entries, :repeat)
    :smaller_rooms =>
      gain(entries) < 0 and was_fully_visited(entries) and not was_found_closed(entries)
    :unconfirmed => has_plan_row_marked(entries, :unseen) or not was_fully_visited(entries)
    :larger_rooms => gain(entries) > 0 and has_plan_row
    :new_sites => gain(entries) > 0 and not has_plan_row
    :undecided => false
  }
}

// The places that a site adds to a step that it belongs in.
pub spec fn places_in(entries: [Entry], step: Step) -> Int {
  opaque

  unconfirmed_shortfall = if was_fully_visited(entries) { 0 } else { min(gain(entries), 0) }
  match step {
    :double_counts => -promises_marked(entries, :repeat)
    :unconfirmed => unconfirmed_shortfall - promises_marked(entries, :unseen)
    :closures => -promises_marked(entries, :counts)
    else => gain(entries)
  }
}

pub spec fn promises_marked(entries: [Entry], role: Role) -> Int {
  entries.sum(entry => if entry.role == role and entry.row.finding is :promised(places) {
    places
  } else {
    0
  })
}

spec fn gain(entries: [Entry]) -> Int {
  entries.sum(entry => if entry.role != :repeat and entry.row.finding is :counted(places) {
    places
  } else {
    0
  }) - promises_marked(entries, :counts)
}

spec fn has_plan_row_marked(entries: [Entry], role: Role) -> Bool {
  any entry in entries { entry.role == role and entry.row.finding is :promised(_) }
}

spec fn was_fully_visited(entries: [Entry]) -> Bool {
  (any entry in entries {
    entry.role != :repeat and entry.row.finding is :counted(_) | :closed
  }) and every entry in entries { entry.role == :repeat or entry.row.finding != :unvisited }
}

pub spec fn was_found_closed(entries: [Entry]) -> Bool {
  (any entry in entries { entry.role != :repeat and entry.row.finding == :closed })
    and every entry in entries {
      entry.role == :repeat or entry.row.finding is :promised(_) | :closed
    }
}

proof fn changes_by_role(entries: [Entry]) {
  claim entries.sum(entry => entry.change())
    == entries.sum(entry => entry.surveyed())
      - entries.sum(entry => entry.promised_as(:counts))
      - entries.sum(entry => entry.promised_as(:repeat))
      - entries.sum(entry => entry.promised_as(:unseen))
}

// The chart's scale, which always starts at zero.
const most_gaps = 5

// The least share of the chart's width, as a percentage, in which a note can be read.
const room_for_note = 36.0

// The share that a digit of an axis label takes on a small phone.
const room_for_character = 2.6

// A block with less than this share is only a few pixels wide on a phone.
const thin_block = 1.5
const most_thin_blocks = 8

pub type Axis { end: Int } where end >= 1

pub fn Axis.new(highest: Int) -> Axis { Axis { end: max(highest, 1) } }

pub fn Axis.percent(self, places: Int) -> F64 { F64(places) * 100.0 / F64(@end) }

// Round numbers to draw the grid at, far enough apart for their labels.
pub fn Axis.ticks(self) -> List<Int> {
  var power = 1
  loop {
    for gap in [power, 2 * power, 5 * power] {
      gaps = @end / gap

      // The first gap may have to hold the zero as well.
      if gaps <= most_gaps and @percent(gap) >= room_for("0{(gaps * gap).with_commas()}") {
        return List.filled_by(gaps + 1, i => i * gap)
      }
    }

    power *= 10
  }
}

// If the last label doesn't fit after its line, the labels go before theirs, except for the zero.
pub fn Axis.has_room_after_ticks(self) -> Bool {
  @ticks().all(tick => @percent(@end - tick) >= room_for(tick.with_commas()))
}

// A label's share of the chart's width on a small phone, with one character to spare.
fn room_for(label: Str) -> F64 { F64(label.size + 1) * room_for_character }

// A few thin blocks can have gaps between them, but many would wash their bar out.
pub fn Axis.is_crowded_by(self, blocks: [Int]) -> Bool {
  blocks.count(places => 0.0 < @percent(places) < thin_block) > most_thin_blocks
}

pub type Side = before | after | below

// Where a bar has room for its note.
pub fn Axis.note_side(self, low: Int, high: Int) -> Side {
  if @percent(max(low, @end - high)) < room_for_note { return :below }
  if low >= @end - high { :before } else { :after }
}

expect Axis(7370).ticks() == [0, 2000, 4000, 6000]
expect Axis(1_000_000).ticks() == [0, 500_000, 1_000_000]
expect Axis(7370).has_room_after_ticks() and not Axis(6100).has_room_after_ticks()
expect Axis(0).ticks() == [0, 1]
expect Axis(200).percent(50) == 25.0

expect [Axis(100).note_side(50, 90), Axis(100).note_side(0, 50), Axis(100).note_side(20, 90)]
  == [:before, :after, :below]

expect Axis(100).note_side(40, 45) == :after

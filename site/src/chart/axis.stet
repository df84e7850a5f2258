// The chart's scale, which always starts at zero.
const most_gaps = 5

// The least share of the chart's width, as a percentage, in which a note can be read.
const room_for_note = 36.0

// A block with less than this share is only a few pixels wide on a phone.
const thin_block = 1.5
const most_thin_blocks = 8

pub type Axis { end: Int } where end >= 1

pub fn Axis.new(highest: Int) -> Axis { Axis { end: max(highest, 1) } }

pub fn Axis.percent(self, places: Int) -> F64 { F64(places) * 100.0 / F64(@end) }

// Round numbers to draw the grid at.
pub fn Axis.ticks(self) -> List<Int> {
  var power = 1
  loop {
    for gap in [power, 2 * power, 5 * power] {
      if @end / gap <= most_gaps { return List.filled_by(@end / gap + 1, i => i * gap) }
    }

    power *= 10
  }
}

// A few thin blocks can have gaps between them, but many would wash their bar out.
pub fn Axis.is_crowded_by(self, blocks: [Int]) -> Bool {
  blocks.count(places => 0.0 < @percent(places) < thin_block) > most_thin_blocks
}

pub type Side = before | after | below

// Where a bar has room for its note.
pub fn Axis.note_side(self, low: Int, high: Int) -> Side {
  if @percent(max(low, @end - high)) < room_for_note { return :below }
  if low >= @end - high { :before } else { :after }
}

expect Axis(7370).ticks() == [0, 2000, 4000, 6000]
expect Axis(0).ticks() == [0, 1]
expect Axis(200).percent(50) == 25.0

expect [Axis(100).note_side(50, 90), Axis(100).note_side(0, 50), Axis(100).note_side(20, 90)]
  == [:before, :after, :below]

expect Axis(100).note_side(40, 45) == :after

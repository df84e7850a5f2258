// Lays the chart out as bands, one for each total and one for each step between them.
import ../matching/suggestions { Suggestion }
import ../rules/ledger { Ledger }
import ../rules/sites { Entry, Step }
import ../rules/waterfall { Bar }
import ../wording { name_in_step, signed }
import ./story

pub type Subject = promised | step(Step) | surveyed

pub fn Subject.name(self) -> Literal {
  match self {
    :promised => "promised"
    :step(step) => step.name
    :surveyed => "surveyed"
  }
}

pub fn Subject.title(self) -> Str {
  match self {
    :promised => "Promised"
    :step(step) => step.title
    :surveyed => "Surveyed"
  }
}

pub fn Subject.figure(self, places: Int) -> Text {
  if self is :step(_) { signed(places) } else { places.with_commas() }
}

// What one site or one row adds to a band. It has the id of its first row.
pub data Piece { key id: Text, from: Int, to: Int, entries: List<Entry> }

pub fn Piece.places(self) -> Int { @to - @from }

pub data Band { key subject: Subject, from: Int, to: Int, pieces: List<Piece>, note: Text }

pub fn Band.figure(self) -> Text { @subject.figure(@to - @from) }

// The other bands have a piece for each row.
pub fn Band.is_by_site(self) -> Bool { @subject is :step(step) and step != :undecided }

pub fn Band.name_of(self, piece: Piece) -> Text {
  if @subject is :step(step) and @is_by_site() {
    name_in_step(piece.entries, step)
  } else {
    piece.entries[0].row.title()
  }
}

pub fn lay_out(ledger: Ledger, bars: [Bar], suggestions: [Suggestion]) -> List<Band> {
  // The bands, which are drawn and downloaded, are the two totals and each bar between them.
  claim result.size == bars.size + 2
  claim is_total(result[0], :promised, ledger.entries.sum(entry => entry.row.promised()))
  claim every i, bar in bars { shows(result[i + 1], bar) }
  claim is_total(result[bars.size + 1], :surveyed, ledger.entries.sum(entry => entry.surveyed()))

  plan = ledger.entries.filter(entry => entry.row.is_plan())
  survey = ledger.entries.filter(entry => not entry.row.is_plan())
  var bands: List<Band> = [
    Band {
      subject: :promised,
      from: 0,
      to: ledger.promised(),
      pieces: row_pieces(plan),
      note: story.promised_note(ledger),
    },
  ]

  for bar in bars {
    pieces = end_to_end(bar.from, bar.parts.map(part => (part.places, part.entries)))
    bands.push(Band {
      subject: :step(bar.step),
      from: bar.from,
      to: bar.to,
      pieces,
      note: story.step_note(bar),
    })
  }

  note = story.surveyed_note(ledger, suggestions)
  bands.push(Band {
    subject: :surveyed,
    from: 0,
    to: ledger.surveyed(),
    pieces: row_pieces(survey),
    note,
  })

  bands
}

// The same bands, at the figures of `bars`. Their pieces and notes stay exact.
pub fn redrawn(bands: [Band], bars: [Bar]) -> List<Band> {
  require not bars.is_empty(), bands.size == bars.size + 2
  claim result.size == bands.size
    and every i, band in result { band == Band { ..bands[i], from: band.from, to: band.to } }
  claim result[0].from == bands[0].from and result[0].to == bars[0].from
  claim every i, bar in bars {
    result[i + 1].from == bar.from and result[i + 1].to == bar.to
  }

  claim result[bars.size + 1].from == bands[bars.size + 1].from
    and result[bars.size + 1].to == bars[bars.size - 1].to

  var shown: List<Band> = bands
  shown[0].to = bars[0].from
  for at, bar in bars { (shown[at + 1].from, shown[at + 1].to) = (bar.from, bar.to) }
  shown[bars.size + 1].to = bars[bars.size - 1].to
  shown
}

spec fn is_total(band: Band, subject: Subject, places: Int) -> Bool {
  band.subject == subject and band.from == 0 and band.to == places
}

spec fn shows(band: Band, bar: Bar) -> Bool {
  band.subject == :step(bar.step)
    and band.from == bar.from
    and band.to == bar.to
    and band.pieces.size == bar.parts.size
    and every i, piece in band.pieces {
      piece.to - piece.from == bar.parts[i].places and piece.entries == bar.parts[i].entries
    }
}

// The decided rows come first, so that a total fills in from the left as the work goes on.
fn row_pieces(entries: [Entry]) -> List<Piece> {
  var sizes = List<(Int, List<Entry>)>()
  for entry in entries.sorted_by(entry => (entry.site is none, -entry.change().abs())) {
    sizes.push((entry.change().abs(), [entry]))
  }

  end_to_end(0, sizes)
}

fn end_to_end(start: Int, sizes: [(Int, List<Entry>)]) -> List<Piece> {
  claim result.size == sizes.size
  claim every i, piece in result {
    piece.to - piece.from == sizes[i].0 and piece.entries == sizes[i].1
  }

  var pieces = List<Piece>(), from = start
  for (places, entries) in sizes {
    pieces.push(Piece { id: entries[0].row.id, from, to: from + places, entries })
    from += places
  }

  pieces
}

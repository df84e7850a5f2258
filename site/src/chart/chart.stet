import ../wording { record_text }
import ./axis { Axis }
import ./bands { Band, Piece, Subject }

// `spotlight` has the ids of the rows to pick out in the two totals.
pub view Chart(bands: [Band], selected: Subject?, spotlight: [Text], on.select: Subject) {
  live axis = Axis(bands.map(band => band.to).max() else 0)

  <div class="chart">
    <div class="grid" class.labels-before={not @axis.has_room_after_ticks()} aria-hidden="true">
      for tick in @axis.ticks() {
        <span style.left="{@axis.percent(tick)}%">{tick.with_commas()}</span>
      }
    </div>
    for band in bands {
      <button
        type="button"
        class="plain band tone-{band.subject.name()}"
        class.vacant={band.pieces.is_empty()}
        aria-pressed={selected == band.subject}
        on.click={on.select(band.subject)}
      >
        <span class="label">
          <span class="title">{band.subject.title()}</span> " "
          <span class="figure">{band.figure()}</span>
        </span>
        <Track band={band} axis={@axis} spotlight={spotlight}/>
      </button>
    }
  </div>
}

view Track(band: Band, axis: Axis, spotlight: [Text]) {
  live low = min(band.from, band.to)
  live high = max(band.from, band.to)

  <span
    class="track note-{axis.note_side(@low, @high).name}"
    style.--low="{axis.percent(@low)}%"
    style.--high="{axis.percent(@high)}%"
  >
    if band.subject != :promised {
      <span
        class="thread arriving"
        style.left="{axis.percent(if band.subject == :surveyed { band.to } else { band.from })}%"
      ></span>
    }
    if band.subject != :surveyed {
      <span class="thread leaving" style.left="{axis.percent(band.to)}%"></span>
    }
    <span
      class="bar"
      class.crowded={axis.is_crowded_by(band.pieces.map(piece => piece.places().abs()))}
      class.falling={band.to < band.from}
      class.rising={band.subject is :step(_) and band.to > band.from}
    >
      // Undecided rows pull both ways, so they don't fit side by side in their bar.
      if band.subject != :step(:undecided) { <Pieces band={band} spotlight={spotlight}/> }
    </span>
    (lead, rest) = band.note.cut('\n')
    <span class="note">" " <b>{lead}</b> " {rest else ""}"</span>
  </span>
}

view Pieces(band: Band, spotlight: [Text]) {
  for piece in band.pieces {
    if piece.places() == 0 { continue }
    <span
      class="piece"
      class.waiting={piece.entries[0].site is none}
      class.spotlit={spotlight.has(piece.id)}
      style.flex-grow={piece.places().abs()}
      data-tip={tip(band, piece)}
    ></span>
  }
}

fn tip(band: Band, piece: Piece) -> Text {
  label = "{band.name_of(piece)}: {band.subject.figure(piece.places())}"
  if not band.is_by_site() and record_text(piece.entries[0].row) is some(record) {
    "{label}. {record}"
  } else {
    label
  }
}

import router
import widgets/dialog
import widgets/tooltips
import ./chart/bands { Subject }
import ./chart/chart { Chart }
import ./chart/rounding_choice { RoundingChoice }
import ./chart/rows_behind { RowsBehind }
import ./chart/story
import ./county
import ./desk/desk { Desk }
import ./desk/draft
import ./lists/lists_dialog { ListsDialog }
import ./lists/small_print { SmallPrint }
import ./masthead { Masthead }
import ./records/record_dialog { RecordDialog }

task guard_unsaved_work {
  run while lists_dialog.is_edited or record_dialog.is_edited or draft.is_edited

  await router.ask_before_leaving("Leave without saving your changes?")
}

view Page() {
  <div class="paper">
    <Masthead/>
    if county.is_unreadable {
      <p class="alert warning" role="alert">
        "The work saved in this browser can’t be read, so this is the example."
      </p>
    }
    <main>
      <Graphic/>
      <Desk/>
    </main>
    <ListsDialog/>
    <RecordDialog/>
    <dialog.ConfirmDialog/>
    <tooltips.Tooltips/>
  </div>
}

view Graphic() {
  var selected: Subject? = none

  fn select(subject: Subject) {
    @selected = if @selected == subject { none } else { subject }
    if @selected is not none { Window.scroll_into_view("behind") }
  }

  <article>
    <h1>{story.headline(county.name, county.bars, county.rounding)}</h1>
    <p class="standfirst">{story.standfirst(county.ledger, county.bars, county.rounding)}</p>
    if not county.queue.is_empty() {
      <button class="to-desk on-screen" on.click={Window.scroll_to("desk")}>
        "Go to the matches"
      </button>
    }
    <figure>
      <RoundingChoice chosen={county.rounding} on.choose={county.set_rounding(value)}/>
      <Chart
        bands={county.shown_chart}
        selected={@selected}
        spotlight={draft.chosen.keys()}
        on.select={select(value)}
      />
      <figcaption>
        <b class="on-screen">"Select a step to see the rows behind it. "</b>
        "Each block is a building or a room. Gray is undecided"
        <span class="on-screen">", and yellow is this match"</span>
        "."
        <SmallPrint/>
      </figcaption>
    </figure>
    for band in county.chart {
      if band.subject == @selected {
        <RowsBehind band={band} on.review={draft.review(value)} on.undo={draft.undo(value)}/>
      }
    }
  </article>
}

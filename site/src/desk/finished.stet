import ../chart/bands { Band }
import ../county
import ../wording { count_of }

// What the desk shows once no row is undecided.
pub view Finished() {
  <div class="finished">
    <h2>"Every row is decided"</h2>
    <p>"The chart now accounts for every place, and is ready to hand out."</p>
    <button class="primary" on.click={Window.print()}>"Print the chart"</button>
    for band in county.chart {
      if band.subject == :step(:unconfirmed) and band.to < band.from { <NextVisits band={band}/> }
    }
  </div>
}

view NextVisits(band: Band) {
  live in_doubt = band.from - band.to
  live best_case = county.ledger.surveyed() + @in_doubt

  <section class="tone-unconfirmed">
    <h3 class="kicker">"Where to send the surveyors next"</h3>
    <p>
      "Visits here could confirm {count_of(@in_doubt, "more place")}, which would bring the total to {@best_case.with_commas()}."
    </p>
    <ol>
      for piece in band.pieces {
        if piece.places() < 0 {
          <li><span>{band.name_of(piece)}</span> " " <b>{(-piece.places()).with_commas()}</b></li>
        }
      }
    </ol>
  </section>
}

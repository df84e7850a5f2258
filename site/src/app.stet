import widgets/tooltips
import ./chart/bands { Subject }
import ./chart/chart { Chart }
import ./chart/story
import ./county

view Page() {
  <div class="paper">
    <header class="masthead"><p class="nameplate">"Where the Cots Went"</p></header>
    <main>
      <Graphic/>
    </main>
    <tooltips.Tooltips/>
  </div>
}

view Graphic() {
  var selected: Subject? = none

  <article>
    <h1>{story.headline(county.lists.county, county.ledger)}</h1>
    <p class="standfirst">{story.standfirst(county.ledger, county.bars)}</p>
    <figure>
      <Chart
        bands={county.chart}
        selected={@selected}
        spotlight={[]}
        on.select={@selected = value}
      />
      <figcaption>
        "Shelter places. Each block is a building or a room, and the pale ones are undecided."
      </figcaption>
    </figure>
  </article>
}

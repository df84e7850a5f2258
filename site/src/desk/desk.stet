// Where the planner works through the suggested matches.
import ./draft
import ./match_card { MatchCard }

pub view Desk() {
  <aside id="desk" aria-label="Matches">
    if draft.current is some(suggestion) {
      <MatchCard suggestion={suggestion}/>
    } else {
      <Finished/>
    }
  </aside>
}

view Finished() {
  <div class="finished">
    <h2>"Every row is decided"</h2>
    <p>"The chart now explains the whole gap."</p>
  </div>
}

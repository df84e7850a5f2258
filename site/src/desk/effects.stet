import ../rules/sites { Site }
import ../wording { signed }

// What a site adds to each step of the chart.
pub view Effects(site: Site) {
  live shares = site.shares()

  <span class="effects">
    for share in @shares {
      <span class="effect tone-{share.step.name}">"{share.step.title} {signed(share.places)}"</span>
    }
    if @shares.is_empty() { <span class="effect tone-surveyed">"As promised"</span> }
  </span>
}

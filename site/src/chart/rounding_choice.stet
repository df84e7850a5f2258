import ../rules/rounding { Rounding }

pub view RoundingChoice(chosen: Rounding, on.choose: Rounding) {
  <div class="rounding">
    <span id="rounding-label">"Figures"</span>
    <div class="segmented" role="group" aria-labelledby="rounding-label">
      for choice in Rounding.all {
        <button
          type="button"
          class="small"
          aria-pressed={choice == chosen}
          on.click={on.choose(choice)}
        >
          {choice.title}
        </button>
      }
    </div>
  </div>
}

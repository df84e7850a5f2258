import browser
import icons { Icon }
import widgets/dialog
import widgets/menus
import ./chart/worksheet { worksheet }
import ./county
import ./desk/draft
import ./lists/lists_dialog

fn download() {
  Files.download(File([worksheet(county.chart)], "where-the-cots-went.csv"))
}

action undo_everything() {
  skip if running

  if await dialog.confirm(
    "Undo every decision?",
    detail: "The two lists and your records stay as they are.",
    accept: "Undo them all",
    is_destructive: true,
  ) {
    county.undo_all()
    draft.reset()
  }
}

action load_example() {
  skip if running

  if await dialog.confirm(
    "Load the example?",
    detail: "It replaces the lists, records and decisions that are here now.",
    accept: "Replace them",
    is_destructive: true,
  ) {
    county.load_example()
    draft.reset()
  }
}

pub view Masthead() {
  <header>
    <p class="nameplate">"Where the Cots Went"</p>
    if county.is_example { <p class="kicker">"An invented example"</p> }
    <div class="tools">
      <button on.click={lists_dialog.open()}>
        if county.is_example { "Paste your lists" } else { "Edit the lists" }
      </button>
      <button class="ghost" on.click={Window.print()}>"Print"</button>
      <button class="ghost" on.click={download()}>"Download CSV"</button>
      <menus.Menu class="ghost icon" aria-label="More">
        view label() { <Icon name={icons.ellipsis}/> }
        <menus.MenuItem disabled={county.sites.is_empty()} on.click={undo_everything()}>
          "Undo every decision…"
        </menus.MenuItem>
        <menus.MenuItem on.click={load_example()}>"Load the example…"</menus.MenuItem>
      </menus.Menu>
    </div>
  </header>
}

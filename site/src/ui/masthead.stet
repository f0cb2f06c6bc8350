// The title, the buttons beside it, and the help.
import icons { Icon }
import widgets/dialog
import widgets/shortcuts
import ../rules/climate { Dryness }
import ../state
import ./commands
import ./swatch { Bead }

pub view Masthead() {
  var shows_help = false

  <header class="masthead">
    <hgroup>
      <h1>"The Oldest One Remembers"</h1>
      <p>
        <Beads drynesses={[8, 28, 45, 62, 88]}/>
        "Each bead is water once found, in a wet year or a dry one."
      </p>
    </hgroup>
    <button aria-label="Find the oldest" on.click={state.choose_the_oldest()}>
      <Icon name={icons.crown}/><span class="wide-only">"Find the oldest"</span>
    </button>
    <button
      id="reckoning-button"
      aria-label="Reckoning"
      aria-expanded={state.shows_reckoning}
      on.click={state.toggle_reckoning()}
    >
      <Icon name={icons.scroll_text}/><span class="wide-only">"Reckoning"</span>
    </button>
    <button class="icon" aria-label="Another land" data-tip="Another land" on.click={start_over()}>
      <Icon name={icons.map}/>
    </button>
    <button class="icon" aria-label="Help" data-tip="Help" on.click={@shows_help = true}>
      <Icon name={icons.circle_question_mark}/>
    </button>
  </header>
  if @shows_help { <Help on.close={@shows_help = false}/> }
}

action start_over() {
  skip if running

  detail = "This land and all that its elephants remember will be gone."
  if await dialog.confirm("Move to another land?", detail: detail, accept: "Move") {
    state.start_over()
  }
}

view Beads(drynesses: List<Dryness>) {
  <span class="string">
    for dryness in drynesses { <Bead dryness={dryness}/> }
  </span>
}

view Help(on.close) {
  <dialog.Dialog aria-label="Help" class="help" on.close={on.close()}>
    // The focus would otherwise go to the first control, and scroll the help to its foot.
    <h2 tabindex="-1" autofocus>"How they find water"</h2>
    <p>
      "Every elephant keeps up to six memories, each of a well where she drank and how dry that year was. "
      "Blue beads are wet years, and red ones are droughts. "
      "A family's name has a red bead while any of them remembers a drought."
    </p>
    <p>
      "A thirsty family follows whoever remembers the year most like this one, if the well is within a long walk. "
      "When every such well has let them down, they search. "
      "Calves remember where they're taken, and memories die with their owners."
    </p>
    <h2>"Take back a wrong tap"</h2>
    <p>
      "The Undo button beside the tools, or Z, takes back your latest dig or fill. "
      "Time doesn't go back, the elephants aren't told, and Try again won't bring the tap back. "
      "It's too late once they've drunk water that only your digging brought, and a reckoning that has closed stays as it is."
    </p>
    <h2>"Reckon up a drought"</h2>
    <p>
      "The Reckoning button, or R, tells who lived through the latest drought, and who led each family to water. "
      "It counts from the year when the rains fail until a year after they return."
    </p>
    <p>
      "Try again goes back to the year before. Your later digging and filling are undone, and the same rain is planned. "
      "Your last five tries are kept, so that you can see what made a difference."
    </p>
    <h2>"Things to try"</h2>
    <ul>
      <li>"Find the oldest, and follow her into a drought."</li>
      <li>"Fill the spring that she's walking to."</li>
      <li>"Keep the years good until the last red bead is gone, and then send a drought."</li>
      <li>"Dig a well in the path of a family that's searching."</li>
      <li>"Try a drought again, and dig so that nobody dies of thirst."</li>
    </ul>
    <details><summary>"Keys"</summary><shortcuts.Sheet commands={commands.all}/></details>
    <footer><button class="primary" on.click={on.close()}>"Back to the plain"</button></footer>
  </dialog.Dialog>
}

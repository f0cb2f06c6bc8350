// The latest lines of the journal. Pressing one finds the elephant that it's about, or opens the
// reckoning.
import ../state
import ./swatch { Bead }

live lines = state.game.world.journal.lines

pub view Story() {
  <div class="story" role="log" aria-label="What's happening">
    for line in @lines {
      <button
        disabled={line.about is none and not line.opens_reckoning}
        on.click={
          if line.opens_reckoning { state.show_reckoning() } else { state.choose(line.about) }
        }
      >
        if line.bead is some(dryness) { <Bead dryness={dryness}/> }
        {line.text}
      </button>
    }
  </div>
}

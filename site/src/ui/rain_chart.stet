// A lifetime of past rain, and the decades ahead, which the viewer can paint.
import ../rules/climate { Dryness, weather, years_planned }
import ../state
import ./swatch

const years_shown = 70

live record = state.game.world.savanna.country.climate.record
live plan = state.game.world.savanna.country.climate.plan

pub view RainChart() {
  <div class="rain">
    <figure class="past"><Past/><figcaption>"Rain so far"</figcaption></figure>
    <figure class="plan">
      <Plan/><figcaption>"The next 30 years. Drag to paint the rain."</figcaption>
    </figure>
  </div>
}

// The years that the chosen elephant remembers are marked with beads.
view Past() {
  live first_year = max(@record.size - years_shown, 0)
  live memories = state.chosen().map(((_, elephant)) => elephant.beads) else []

  <div class="bars" role="img" aria-label="The rain of the last {@record.size - @first_year} years">
    for year in @first_year..@record.size {
      <Bar dryness={@record[year]} class.remembered={@memories.any(bead => bead.year == year)}/>
    }
  </div>
}

// The one pointer that's painting, and the year and the dryness where it last was.
data Brush { pointer: Int, at: (Int, Dryness) }

view Plan() {
  var brush: Brush? = none
  var cursor = 0

  fn is_painting(event: PointerEvent) -> Bool { @brush?.pointer == event.id }

  fn paint(event: PointerEvent) {
    ahead = (event.x / event.width * years_planned).floor().to_int_clamped(0, years_planned - 1)
    dryness = (event.y / event.height * 100.0).round().to_int_clamped(0, 100)
    for (k, between) in stroke(@brush?.at else (ahead, dryness), (ahead, dryness)) {
      state.plan_year(k, between)
    }

    (@brush, @cursor) = (Brush { pointer: event.id, at: (ahead, dryness) }, ahead)
  }

  fn nudge(change: Int) {
    state.plan_year(@cursor, (@plan[@cursor] + change).clamp(0, 100))
  }

  <div
    class="bars"
    role="slider"
    tabindex="0"
    aria-label="Planned rain"
    aria-orientation="vertical"
    aria-valuenow={100 - @plan[@cursor]}
    aria-valuetext="Year {@record.size + @cursor}: {weather(@plan[@cursor]).label}"
    on.pointerdown={if event.button == 0 and @brush is none { paint(event) }}
    on.pointermove={if is_painting(event) { paint(event) }}
    on.pointerup={if is_painting(event) { @brush = none }}
    on.pointercancel={if is_painting(event) { @brush = none }}
    on.keydown.left={@cursor = max(@cursor - 1, 0)}
    on.keydown.right={@cursor = min(@cursor + 1, years_planned - 1)}
    on.keydown.up={nudge(-10)}
    on.keydown.down={nudge(10)}
  >
    for k, dryness in @plan key k { <Bar dryness={dryness} class.cursor={k == @cursor}/> }
  </div>
}

// A quick drag skips over years, so this fills them in along a straight line.
fn stroke(from: (Int, Dryness), to: (Int, Dryness)) -> List<(Int, Dryness)> {
  steps = (to.0 - from.0).abs()
  if steps == 0 { return [to] }
  List.filled_by(
    steps + 1,
    k => (from.0 + (to.0 - from.0) * k / steps, from.1 + (to.1 - from.1) * k / steps),
  )
}

expect stroke((5, 90), (2, 30)) == [(5, 90), (4, 70), (3, 50), (2, 30)]

// A bar is as tall as its year's rain. The tint behind it lets a drought show, though it has none.
view Bar(dryness: Dryness, ...div) {
  (r, g, b) = swatch.channels(dryness)
  <div class="bar" style.color="rgb({r} {g} {b})" style.--tint="{max(dryness - 40, 10)}%" ...>
    <div style.height="{100 - dryness}%"></div>
  </div>
}

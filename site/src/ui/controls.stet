// The panel along the bottom: the date, the speed, the rain and the tools.
import icons { Icon }
import ../rules/climate { weather }
import ../state { Speed }
import ../tool { Tool }
import ./rain_chart { RainChart }
import ./swatch { Bead }

pub view Controls() {
  <footer>
    <div class="clock"><Date/><Speeds/></div>
    <RainChart/>
    <div class="actions">
      <div class="row">
        <button
          class="primary"
          data-tip="Five dry years, from next year"
          on.click={state.plan_drought()}
        >
          <Icon name={icons.sun}/>"Drought"
        </button>
        <button data-tip="Thirty years of rain, from next year" on.click={state.plan_good_years()}>
          <Icon name={icons.cloud_rain}/>"Good years"
        </button>
      </div>
      <div class="row"><Tools/><Undo/></div>
    </div>
  </footer>
}

view Date() {
  live today = state.game.world.savanna.today()
  live month = state.game.world.savanna.month()

  <div class="date">
    <h2>"Year {@today.year}"</h2>
    <span class="weather"><Bead dryness={@today.dryness}/>{weather(@today.dryness).label}</span>
    <progress aria-label="Months gone this year" max="12" value={@month + 1}></progress>
  </div>
}

view Speeds() {
  <div class="segmented" role="group" aria-label="Speed">
    for speed in Speed.all {
      <button
        aria-label={speed.label}
        aria-pressed={state.speed == speed}
        on.click={state.set_speed(speed)}
      >
        if speed == :paused { <Icon name={icons.pause}/> } else { "{speed.factor}×" }
      </button>
    }
  </div>
}

view Tools() {
  <div class="segmented" role="group" aria-label="Tool">
    for tool in Tool.all {
      <button
        aria-pressed={state.focus.tool == tool}
        data-tip={tool.tip}
        on.click={state.set_tool(tool)}
      >
        <Icon name={icon_of(tool)}/>{tool.label}
      </button>
    }
  </div>
}

view Undo() {
  <button
    class="icon undo"
    aria-label="Undo"
    data-tip="Undo your latest dig or fill"
    disabled={not state.can_undo}
    on.click={state.undo()}
  >
    <Icon name={icons.undo_2}/>
  </button>
}

table icon_of(tool: Tool) -> icons.Drawing {
  :look => icons.eye
  :dig  => icons.shovel
  :fill => icons.mountain
}

// The canvas, the loop that draws on it, and what the pointer does there.
import browser
import gpu
import graphics
import extra/gestures
import extra/zoomable/buttons { Buttons }
import ../camera { closest }
import ../scene/scene
import ../state
import ./labels { Labels }
import ./story { Story }

var screen: HTMLCanvasElement? = none
var has_gpu: Bool? = none
var has_picture = false

// A browser may take its GPU away, as after a long sleep, and then have none for a while.
task find_gpu {
  loop {
    @has_gpu = await gpu.start()
    if @has_gpu == true {
      await gpu.lost()
      (@has_gpu, @has_picture) = (none, false)
    }

    await sleep(2s)
  }
}

task play {
  run while @has_gpu == true and @screen is some(canvas)

  var last_frame = await Window.next_frame()
  loop {
    now = await Window.next_frame()
    graphics.resize_to_display(canvas)
    state.resize(F64(canvas.client_width), F64(canvas.client_height))

    // A hidden tab gets no frames, so the gap is limited.
    state.advance(min(now - last_frame, 250.0) / 1000.0)
    last_frame = now
    scene.draw(canvas, state.game.world, state.camera.view(), state.shown_focus())
    @has_picture = true
  }
}

// A handler on the page wouldn't hear a key that's pressed in a dialog.
task watch_keys {
  loop {
    is_key = await Window.wait_for_input(false)
    if is_key { state.mark_middle() }
  }
}

pub view Plain() {
  var pointers = gestures.Pointers()
  live scale = state.camera.zoom.scale

  <div class="plain">
    <canvas
      role="img"
      aria-label="A savanna, where elephant families walk between water holes"
      tabindex="0"
      class="tool-{state.focus.tool.name}"
      on.mount={@screen = element}
      on.pointerdown={
        if event.button == 0 { @pointers.press(event) }
        state.point_at(state.camera.point_under(event.x, event.y))
      }
      on.pointermove={
        if @pointers.move(event) is some(motion) { state.move_camera(motion) }
        state.point_at(state.camera.point_under(event.x, event.y))
      }
      on.pointerup={
        if @pointers.lift(event) { state.use_tool(state.camera.point_under(event.x, event.y)) }
      }
      // A browser follows a tap with a click, on whatever is under the finger by then, such as the
      // card that the tap has opened. This stops that click, which would also have given the focus.
      on.touchend.prevent={if @screen is some(canvas) { canvas.focus(focus_visible: false) }}
      on.pointerleave={state.stop_pointing()}
      on.pointercancel={@pointers.cancel(event)}
      on.wheel.prevent={state.move_camera(gestures.wheel(event, always_zooms: true))}
      on.keydown={
        motion = gestures.key(event, state.camera.width, state.camera.height) else return
        state.move_camera(motion)
      }
    ></canvas>
    if @has_picture { <Labels/> }
    <Story/>
    <Buttons
      can_zoom_in={@scale < closest}
      can_zoom_out={@scale > 1.0}
      on.zoom={state.zoom_by(value)}
    />
    if @has_gpu == false { <p class="no-gpu">"This page needs WebGPU."</p> }
  </div>
}

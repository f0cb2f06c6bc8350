// Draws a frame, from the ground up.
import browser
import graphics { Frame }
import shading { Camera2d, black }
import ../world { World }
import ./ground

pub fn draw(canvas: HTMLCanvasElement, world: World, camera: Camera2d) {
  frame = Frame.new(canvas)
  season = world.season
  frame.render_to_screen(black, (edit pass) => {
    pass.camera = camera
    pass.fill(pixel => ground.color_at(pixel.position_2d(), season))
  })
}

// Draws a frame, from the ground up.
import browser
import gpu
import graphics { Frame, RenderPass }
import shading { Camera2d, black, transparent }
import ../world { World }
import ./ground { Marks }
import ./hide
import ./roads

pub fn draw(canvas: HTMLCanvasElement, world: World, camera: Camera2d) {
  var frame = Frame.new(canvas)
  (season, pixel_size) = (world.season, camera.size.y / F32(frame.height))
  marks = frame.render_to_texture(
    frame.width.ceil_div(2),
    frame.height.ceil_div(2),
    transparent,
    (edit pass) => {
      pass.camera = camera
      draw_marks(edit pass, world)
    },
  )

  frame.render_to_screen(black, (edit pass) => {
    pass.camera = camera
    pass.fill(
      pixel => ground.color_at(
        pixel.position_2d(),
        season,
        Marks.from_texel(marks.sample(pixel.uv)),
      )
    )
    pass.draw_quads(
      gpu.Buffer.of(world.ponds),
      :alpha,
      pond => pond.quad(1.5),
      (pixel, pond) => pond.color_at(pixel.position_2d(), season, pixel_size),
    )
    walkers = world.cast.walkers.values().sorted_by(walker => walker.at.y)
    pass.draw_quads(
      gpu.Buffer.of(walkers.map(walker => walker.shadow())),
      :alpha,
      shadow => shadow.quad(),
      (pixel, shadow) => shadow.color_at(pixel.position_2d()),
    )
    pass.draw_quads(
      gpu.Buffer.of(walkers),
      :alpha,
      walker => hide.quad(walker),
      (pixel, walker) => hide.color_at(walker, pixel.position_2d(), season.time, pixel_size),
    )
  })
}

fn draw_marks(edit pass: RenderPass, world: World) {
  pass.draw_quads(
    gpu.Buffer.of(roads.stretches(world.savanna.country)),
    :max,
    stretch => stretch.quad(),
    (pixel, stretch) => Marks {
      wear: stretch.wear_at(pixel.position_2d()),
      moisture: 0,
    }.to_texel(),
  )
  pass.draw_quads(
    gpu.Buffer.of(world.ponds),
    :max,
    pond => pond.quad(3),
    (pixel, pond) => Marks { wear: 0, moisture: pond.moisture_at(pixel.position_2d()) }.to_texel(),
  )
}

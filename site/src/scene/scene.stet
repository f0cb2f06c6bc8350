// Draws a frame, from the ground up.
import browser
import gpu
import graphics { Frame, RenderPass, Texture }
import shading { Camera2d, black, transparent }
import ../world { World }
import ./focus { Focus }
import ./ground { Marks }
import ./ink { Ink }
import ./overlay
import ./roads
import ./season { Season }
import ./sky

pub fn draw(canvas: HTMLCanvasElement, world: World, camera: Camera2d, focus: Focus) {
  var frame = Frame.new(canvas)
  pixel_size = camera.size.y / F32(frame.height)
  (half_width, half_height) = (frame.width.ceil_div(2), frame.height.ceil_div(2))
  marks = frame.render_to_texture(half_width, half_height, transparent, (edit pass) => {
    pass.camera = camera
    draw_marks(edit pass, world)
  })

  frame.render_to_screen(black, (edit pass) => {
    pass.camera = camera
    draw_ground(edit pass, world, marks, pixel_size)
    draw_inks(edit pass, overlay.on_the_ground(world, focus), pixel_size)
    draw_figures(edit pass, world, pixel_size)
    draw_sky(edit pass, world.season, pixel_size)
    draw_inks(edit pass, overlay.in_the_air(world, focus), pixel_size)
  })
}

fn draw_marks(edit pass: RenderPass, world: World) {
  pass.draw_quads(
    gpu.Buffer.of(roads.stretches(world.savanna.country)),
    :max,
    stretch => stretch.quad(),
    (pixel, stretch) => Marks { wear: stretch.wear_at(pixel.position_2d()) }.to_texel(),
  )
  pass.draw_quads(
    gpu.Buffer.of(world.ponds),
    :max,
    pond => pond.quad(3),
    (pixel, pond) => Marks { moisture: pond.moisture_at(pixel.position_2d()) }.to_texel(),
  )
}

fn draw_ground(edit pass: RenderPass, world: World, marks: Texture, pixel_size: F32) {
  season = world.season
  pass.fill(pixel => {
    ground.color_at(
      pixel.position_2d(),
      season,
      Marks.from_texel(marks.sample(pixel.uv)),
      pixel_size,
    )
  })

  pass.draw_quads(
    gpu.Buffer.of(world.ponds),
    :alpha,
    pond => pond.quad(1.5),
    (pixel, pond) => pond.color_at(pixel.position_2d(), season, pixel_size),
  )
}

fn draw_figures(edit pass: RenderPass, world: World, pixel_size: F32) {
  (season, figures) = (world.season, world.figures())
  pass.draw_quads(
    gpu.Buffer.of(figures.map(figure => figure.shadow(season))),
    :alpha,
    shadow => shadow.quad(),
    (pixel, shadow) => shadow.color_at(pixel.position_2d()),
  )
  pass.draw_quads(
    gpu.Buffer.of(figures),
    :alpha,
    figure => figure.quad(),
    (pixel, figure) => figure.color_at(pixel.position_2d(), season, pixel_size),
  )
}

fn draw_sky(edit pass: RenderPass, season: Season, pixel_size: F32) {
  pass.fill_with_alpha(
    :multiply,
    pixel => sky.light_at(pixel.position_2d(), pixel.uv, season).opaque(),
  )
  pass.fill_with_alpha(:alpha, pixel => sky.air_at(pixel.position_2d(), season, pixel_size))
}

fn draw_inks(edit pass: RenderPass, inks: List<Ink>, pixel_size: F32) {
  pass.draw_quads(
    gpu.Buffer.of(inks),
    :alpha,
    ink => ink.quad(pixel_size),
    (pixel, ink) => ink.color_at(pixel.position_2d(), pixel_size),
  )
}

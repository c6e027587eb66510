// Draws one frame of the world.
import browser
import gpu
import graphics { Frame }
import shading { Camera2d, black, exp }
import ../life/world { World }
import ./cavern { Scene }
import ./chart { Chart }
import ./fishes { Figure }

pub fn draw(canvas: HTMLCanvasElement, world: World, view: Camera2d) {
  var frame = Frame(canvas)
  scene = Scene { time: F32(world.seconds), pixel: view.size.y / F32(frame.height) }
  map = Chart(edit frame, world.habitat.tally, world.habitat.cave)
  minds = world.school.minds
  figures = gpu.Buffer.of(List.filled_by(minds.size, k => Figure(world.habitat.fish[k], minds[k])))

  frame.render_to_screen(black, (edit pass) => {
    pass.camera = view
    pass.fill(pixel => cavern.color_at(pixel.position_2d(), map, scene).map(soften))
    pass.draw_quads(
      figures,
      :alpha,
      figure => figure.quad(),
      (pixel, figure) => figure.color_at(pixel, scene),
    )
  })
}

// Lets bright light fade gently to white.
fn soften(light: F32) -> F32 { 1 - exp(light * -1.3) }

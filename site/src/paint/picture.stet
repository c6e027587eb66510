// Draws one frame of the world.
import browser
import gpu
import graphics { Frame }
import shading { Camera2d, black, exp }
import ../hand { Hand, Tool }
import ../life/space { cave_size }
import ../life/world { World }
import ./cavern
import ./crumbs
import ./cursor
import ./scene { Scene }
import ./chart { Chart }
import ./fishes { Figure }
import ./trails

// `seconds` is how far the world has moved on since the last frame.
pub fn draw(
  canvas: HTMLCanvasElement,
  world: World,
  hand: Hand,
  tool: Tool,
  view: Camera2d,
  seconds: F32,
) {
  var frame = Frame(canvas)
  scene = Scene {
    time: F32(world.seconds),
    pixel: view.size.y / F32(frame.height),
    lantern: hand.at else cave_size / 2,
    lantern_reach: if hand.at is none { 0 } else { 32 },
  }

  map = Chart(edit frame, world.habitat.tally, world.habitat.cave)
  minds = world.school.minds
  figures = gpu.Buffer.of(List.filled_by(minds.size, k => Figure(world.habitat.fish[k], minds[k])))
  streaks = trails.extend(edit frame, figures, seconds)

  frame.render_to_screen(black, (edit pass) => {
    pass.camera = view
    pass.fill(pixel => {
      at = pixel.position_2d()
      (cavern.color_at(at, map, scene) + streaks.sample(at / cave_size).rgb()).map(soften)
    })

    pass.draw_quads(
      figures,
      :alpha,
      figure => figure.quad(),
      (pixel, figure) => figure.color_at(pixel, scene),
    )
    crumbs.draw(edit pass, world.food.crumbs, scene)
    cursor.draw(edit pass, hand, tool, world, scene)
  })
}

// Lets bright light fade gently to white.
fn soften(light: F32) -> F32 { 1 - exp(light * -1.3) }

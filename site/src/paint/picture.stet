// Draws the world, a frame at a time.
import browser
import gpu
import graphics { Frame }
import shading { Camera2d, black, exp }
import ../hand { Hand, Tool }
import ../life/space { cave_size }
import ../life/world { World }
import ./cavern
import ./chart { Chart }
import ./crumbs
import ./crystals
import ./cursor
import ./fishes { Figure }
import ./ripples
import ./scene { Scene }
import ./trails

// A lone fish's memory is painted as brightly as if this many fish shared it.
const lone_weight: F32 = 60

// The picture of one world. The shimmer and the glints are timed from the world's age when it was
// `opened_at`, since a shader's time is too coarse for the whole age of a cave that has had many
// visits.
pub type Picture { opened_at: F64, has_trails: Bool = false }

pub fn Picture.new(world: World) -> Picture { Picture { opened_at: world.seconds } }

// `seconds` is the time since the last frame.
pub fn Picture.draw(
  edit self,
  canvas: HTMLCanvasElement,
  world: World,
  hand: Hand,
  tool: Tool,
  camera: Camera2d,
  seconds: F32,
) {
  // The GPU can be lost at any time, so it carries nothing from frame to frame but the trails.
  claim Frame.render_to_persistent_texture.calls.size <= 1

  var frame = Frame(canvas)
  lone_tally = hand.followed.map(index => world.habitat.fish[index].memory.tally())
  tally = lone_tally else world.habitat.tally
  scene = Scene {
    time: F32(world.seconds - @opened_at),
    pixel: camera.size.y / F32(frame.height),
    lantern: hand.at else cave_size / 2,
    lantern_reach: if hand.at is none or hand.followed is not none { 0 } else { 32 },
    is_one_memory: hand.followed is not none,
    crystal_colors: crystals.remembered(tally, world),
  }

  map = Chart(edit frame, tally, if scene.is_one_memory { lone_weight } else { 1 }, world.habitat)
  figures = gpu.Buffer.of(fishes.figures(world, hand.followed))
  streaks = trails.extend(edit frame, figures, seconds, @has_trails)
  @has_trails = true
  frame.render_to_screen(black, (edit pass) => {
    pass.camera = camera
    pass.fill(pixel => {
      at = pixel.position_2d()
      (cavern.color_at(at, map, scene) + streaks.sample(at / cave_size).rgb()).map(soften)
    })

    ripples.draw_splashes(edit pass, world.splashes, map)
    ripples.draw_bow_waves(edit pass, figures, scene)
    pass.draw_quads(figures, :alpha, Figure.quad, (pixel, figure) => figure.color_at(pixel, scene))
    crumbs.draw(edit pass, world.food.crumbs, scene)
    cursor.draw(edit pass, hand, tool, world, scene)
  })
}

// Lets bright light fade gently to white.
fn soften(light: F32) -> F32 { 1 - exp(light * -1.3) }

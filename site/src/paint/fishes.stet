// Cavefish seen from above: pale, eyeless and a little translucent.
import graphics { Fragment }
import shading { Quad, Rgba, Vec2, rgb, saturate, sin, smoothstep, vec2 }
import ../life/mind { Mind }
import ../life/space
import ../life/world { World }
import ../rules/fish { Fish }
import ./crumbs { food_glow }
import ./scene { Scene }

const ivory = rgb(0.8, 0.74, 0.7)
const blush = rgb(0.8, 0.42, 0.42)
const gills = rgb(0.75, 0.13, 0.16)
const gold = rgb(1, 0.62, 0.04)

// All that the GPU is told about a fish.
pub data Figure {
  at: Vec2,
  heading: Vec2,
  size: F32,  // Half of its length.
  stroke: F32,
  character: F32,
  curiosity: F32,
  glow: F32,       // It glows for a while after eating.
  attention: F32,  // How strongly its bow wave shows.
  opacity: F32 = 1,
}

// While one fish is followed, the others are only shadows.
pub fn figures(world: World, followed: Int?) -> List<Figure> {
  List.filled_by(world.habitat.fish.size, index => {
    figure = Figure(world.habitat.fish[index], world.school.minds[index])
    if followed is none { return figure }
    if followed == index {
      Figure { ..figure, attention: 1 }
    } else {
      Figure { ..figure, attention: 0, opacity: 0.03 }
    }
  })
}

fn Figure.new(fish: Fish, mind: Mind) -> Figure {
  Figure {
    at: space.position(fish.at),
    heading: mind.heading,
    size: 0.85 + mind.character.powi(3) * 0.6,
    stroke: mind.stroke,
    character: mind.character,
    curiosity: mind.curiosity,
    glow: smoothstep(0.4, 0.9, mind.fullness),
    attention: max(smoothstep(0, 0.5, mind.curiosity), saturate(mind.doubt) * 0.4),
  }
}

// The fish's position is just behind its nose, so that it doesn't poke into a wall that it faces.
pub fn Figure.quad(self) -> Quad {
  forward = @heading * @size
  Quad { center: @at - forward * 0.7, across: forward * 1.1, down: forward.perpendicular() * 0.6 }
}

pub fn Figure.color_at(self, pixel: Fragment, scene: Scene) -> Rgba {
  // x runs from -1 at the tail to 1 at the nose, and y is the distance from the bending spine.
  x = pixel.uv.x * 2.2 - 1.1
  bend = sin(@stroke + x * 2.6) * (0.025 + (0.7 - x).powi(2) * 0.07)
  y = (pixel.uv.y * 1.2 - 0.6 - bend).abs()
  edge = scene.pixel / @size * 0.6

  girth = saturate(1 - ((x - 0.1) / 0.9).powi(2)).sqrt() * (0.165 + x * 0.13)
  body = smoothstep(-edge, edge, girth - y) * smoothstep(0, 0.02, girth)
  flesh = ivory
    .mix(blush, shading.fract(@character * 37))
    .mix(gills, smoothstep(0.17, 0.03, (vec2(x, y) - vec2(0.52, 0.16)).length()) * 0.7)
  color = flesh.mix(food_glow, @glow * 0.85).mix(gold, smoothstep(0, 0.5, @curiosity))
    * (1 - smoothstep(0.03, 0.3, y) * 0.45)
  color.with_alpha(max(body * (0.8 + x * 0.2), @fins(x, y, edge) * 0.42) * @opacity)
}

// A forked tail, and a pair of fins that spread out while the fish inspects something.
fn Figure.fins(self, x: F32, y: F32, edge: F32) -> F32 {
  tail = min((-0.55 - x) * 0.55 - y, x + 0.86 + y * 0.8)
  along = x - 0.42 + y * (0.85 - @curiosity * 0.6)
  flipper = (1 - vec2(along / 0.1, (y - 0.25) / 0.2).length()) * 0.1
  smoothstep(-edge, edge, max(tail, flipper))
}

// Waves of pressure: those that fish push ahead of themselves, and the splashes of falling things.
import gpu
import graphics { RenderPass }
import shading { Quad, Rgba, Vec2, cos, fract, rgb, saturate, smoothstep }
import ../life/world { Splash, splash_seconds }
import ../rules/fish { sensing_range }
import ./chart { Chart }
import ./fishes { Figure }
import ./scene { Scene }

const pale_blue = rgb(0.25, 0.7, 0.9)
const amber = rgb(1, 0.6, 0.15)

// Every fish has a bow wave, but it's only drawn for those that are attending to theirs.
pub fn draw_bow_waves(edit pass: RenderPass, figures: gpu.Buffer<Figure>, scene: Scene) {
  pass.draw_quads(
    figures,
    :add,
    figure => Quad.square(figure.at, if figure.attention > 0 { sensing_range } else { 0 }),
    (pixel, figure) => bow_wave(pixel.position_2d() - figure.at, figure, scene),
  )
}

fn bow_wave(offset: Vec2, figure: Figure, scene: Scene) -> Rgba {
  distance = offset.length() / sensing_range
  phase = fract(distance * 2 - scene.time * 1.6 + figure.character * 50)
  crest = smoothstep(0.08 + scene.pixel * 0.4, 0, (phase - 0.5).abs())
  ahead = smoothstep(0.1, 0.9, offset.normalize_or_zero().dot(figure.heading))
  strength = crest * ahead * saturate(1 - distance) * figure.attention * 0.4
  pale_blue.mix(amber, smoothstep(0, 0.5, figure.curiosity)).with_alpha(strength)
}

pub fn draw_splashes(edit pass: RenderPass, splashes: [Splash], chart: Chart) {
  pass.draw_quads(
    gpu.Buffer.of(splashes),
    :add,
    splash => Quad.square(splash.at, splash.reach),
    (pixel, splash) => rings(pixel.position_2d(), splash, chart),
  )
}

// Rings run over real water, so they pass straight through a ghost.
fn rings(at: Vec2, splash: Splash, chart: Chart) -> Rgba {
  remaining = saturate(1 - splash.age / splash_seconds)
  behind_front = splash.reach * (1 - remaining * remaining) - (at - splash.at).length()
  crests = (0.5 - cos(behind_front * 2.2) * 0.5).powi(4)
  train = smoothstep(0, 1, behind_front) * smoothstep(10, 0, behind_front)
  pale_blue.with_alpha(crests * train * remaining * remaining * (1 - chart.at(at).real) * 0.6)
}

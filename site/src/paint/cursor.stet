// What the viewer's hand holds, or is about to act on.
import gpu
import graphics { RenderPass }
import shading { Quad, Rgba, Vec2, black, mix, rgb, saturate, smoothstep, vec2 }
import ../hand { Hand, Tool }
import ../life/shape { Outline }
import ../rules/fish { sensing_range }
import ../life/world { World, chisel_radius }
import ./patterns { shard_at }
import ./scene { Scene }
import ./stencil { Stencil }

const chalk = rgb(0.9, 0.82, 0.62)
const dry_stone = rgb(0.5, 0.3, 0.16)

pub fn draw(edit pass: RenderPass, hand: Hand, tool: Tool, world: World, scene: Scene) {
  if hand.followed is some(index) {
    draw_ring(edit pass, world.fish_position(index), sensing_range, scene)
  }

  at = hand.at else return
  if hand.carried is some(carried) {
    draw_lifted(edit pass, Stencil(carried), scene)
  } else if tool == :carve {
    draw_ring(edit pass, at, chisel_radius, scene)
  } else if tool == :stone and world.find_stone(at) is some(index) {
    draw_outline(edit pass, Stencil(world.boulders[index].shape), scene)
  }
}

fn draw_ring(edit pass: RenderPass, at: Vec2, radius: F32, scene: Scene) {
  pass.draw_quads(
    gpu.Buffer.of([at]),
    :alpha,
    center => Quad.square(center, radius + 2),
    (pixel, center) => line((pixel.position_2d() - center).length() - radius, scene),
  )
}

fn draw_outline(edit pass: RenderPass, stone: Stencil, scene: Scene) {
  pass.draw_quads(gpu.Buffer.of([stone.outline]), :alpha, quad_around, (pixel, _) => {
    line((stone.reach(pixel.position_2d()) - 1) * stone.outline.radius - 0.7, scene)
  })
}

fn draw_lifted(edit pass: RenderPass, stone: Stencil, scene: Scene) {
  pass.draw_quads(gpu.Buffer.of([stone.outline]), :alpha, quad_around, (pixel, _) => {
    lifted(pixel.position_2d(), stone, scene)
  })
}

fn quad_around(stone: Outline) -> Quad { Quad.square(stone.center, stone.radius * 1.6 + 3) }

fn line(distance: F32, scene: Scene) -> Rgba {
  chalk.with_alpha(smoothstep(1.5, 0.3, distance.abs() / scene.pixel) * 0.7)
}

// A stone that's held above the water, with its shadow below it.
fn lifted(at: Vec2, stone: Stencil, scene: Scene) -> Rgba {
  shard = shard_at(at - stone.outline.center)
  facing = saturate(0.6 - shard.center.dot(vec2(0.3, 0.45)) / stone.outline.radius)
  crack = smoothstep(0.02, 0.14 + scene.pixel, shard.inset)
  color = dry_stone * ((0.12 + facing) * mix(0.7, 1.1, shard.luck.x) * mix(0.25, 1, crack))
  cover = smoothstep(0, scene.pixel, (1 - stone.reach(at)) * stone.outline.radius)
  shadow = smoothstep(1.3, 0.8, stone.reach(at - vec2(1.4, 2.2))) * 0.8
  black.mix(color, cover).with_alpha(max(cover, shadow))
}

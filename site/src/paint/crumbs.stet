// Food glows green, and dwindles as it's eaten.
import gpu
import graphics { RenderPass }
import shading { Quad, Rgb, Rgba, Vec2, rgb, sin, smoothstep }
import ../life/food { Crumb, bites_per_crumb }
import ./scene { Scene }

pub const food_glow: Rgb = rgb(0.35, 1, 0.08)

const halo_radius: F32 = 3

pub fn draw(edit pass: RenderPass, crumbs: [Crumb], scene: Scene) {
  pass.draw_quads(
    gpu.Buffer.of(crumbs),
    :add,
    crumb => Quad.square(crumb.at, halo_radius),
    (pixel, crumb) => color_at(pixel.position_2d(), crumb, scene),
  )
}

fn color_at(at: Vec2, crumb: Crumb, scene: Scene) -> Rgba {
  distance = (at - crumb.at).length()
  size = (F32(crumb.bites) / bites_per_crumb).sqrt() * smoothstep(-0.1, 0.3, crumb.age)
  core = smoothstep(0, scene.pixel, size * 0.55 - distance)
  halo =
    smoothstep(halo_radius, 0, distance).powi(4) * (0.2 + sin(crumb.age * 3 + crumb.at.x) * 0.06)
  food_glow.with_alpha(core + halo * size)
}

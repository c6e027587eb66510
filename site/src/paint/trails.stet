// The faint streaks that fish leave in the water, which show the paths that they take.
import gpu
import graphics { Frame, Texture }
import shading { Camera2d, Quad, Vec2, exp, rgb, smoothstep }
import ../life/space { cave_size }
import ../rules/grid { columns, rows }
import ./crumbs { food_glow }
import ./fishes { Figure }

const pixels_per_cell = 4
const calm = rgb(0.05, 0.42, 0.6)
const excited = rgb(1.3, 0.6, 0.05)

// Fades the last frame's trails by the time that has passed, and adds to them. Unless this world
// `has_trails` yet, they're another's, and are wiped.
pub fn extend(
  edit frame: Frame,
  figures: gpu.Buffer<Figure>,
  seconds: F32,
  has_trails: Bool,
) -> Texture {
  (width, height) = (columns * pixels_per_cell, rows * pixels_per_cell)
  remaining = if has_trails { exp(seconds * -1.3) } else { 0 }
  frame.render_to_persistent_texture(0, width, height, (edit pass, before) => {
    pass.camera = Camera2d { top_left: Vec2.zero(), size: cave_size }
    pass.fill(pixel => before.sample(pixel.uv).rgb() * remaining)
    pass.draw_quads(
      figures,
      :add,
      figure => Quad.square(figure.at - figure.heading, 0.55),
      (pixel, figure) => {
        strength = smoothstep(0.5, 0, (pixel.uv - 0.5).length()) * seconds * 2 * figure.opacity
        calm.mix(food_glow, figure.glow).mix(excited, figure.curiosity).with_alpha(strength)
      },
    )
  })
}

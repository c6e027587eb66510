// Turns a tally of memories into two small textures, which the cave is painted from.
import gpu
import graphics { Frame, Texture }
import shading { Rgba, Vec2, exp, rgba, smoothstep, transparent, vec2 }
import ../life/space { cave_size }
import ../rules/cave { Cave }
import ../rules/grid { columns, rows }
import ../rules/habitat { Habitat }
import ../rules/tally { Tally }

// Fish keep away from rock, so few of those that pass it ever feel it. Their votes count for more.
const rock_weight: F32 = 5

// `sharp` is blurred just enough to hide the grid, and `wide` is blurred over several cells.
pub type Chart { sharp: Texture, wide: Texture }

// What's believed about one point, and what's true of it. All but `votes` run from 0 to 1.
pub data Reading {
  solid: F32,  // The share of the vote for rock. What none knows counts as rock.
  votes: F32,  // How many fish remember anything.
  ghost: F32,  // How strongly rock is remembered where there's water.
  real: F32,   // Whether there's really rock.
}

// The same, averaged over the cells around a point. `wall_votes` are the votes for rock that's
// real.
pub data Surroundings { solid: F32, votes: F32, ghost: F32, wall_votes: F32 }

// Each of the tally's votes counts `weight` times.
pub fn Chart.new(edit frame: Frame, tally: Tally, weight: F32, habitat: Habitat) -> Chart {
  cells = count_votes(edit frame, tally, weight, habitat.cave)
  wide = blur(edit frame, blur(edit frame, cells, 1), 2)
  Chart { sharp: blur(edit frame, fill_ghosts(edit frame, cells, wide, habitat), 0.42), wide }
}

// A texture with a pixel for each cell, whose four channels are the fields of Surroundings. The
// last is only 0 where there's really water.
fn count_votes(edit frame: Frame, tally: Tally, weight: F32, cave: Cave) -> Texture {
  (rock_votes, water_votes) = (gpu.Buffer.of(tally.rock), gpu.Buffer.of(tally.water))
  solid = gpu.Buffer.of(cave.solid)
  frame.render_to_texture(columns, rows, transparent, (edit pass) => {
    pass.fill_with_alpha(:replace, pixel => {
      index = space.nearest_cell(pixel.position_2d()).index()
      rock = F32(rock_votes.items()[index]) * weight
      water = F32(water_votes.items()[index]) * weight
      real = F32(solid.items()[index])
      total = rock * rock_weight + water + 0.01

      // A ghost that's outvoted still shows faintly, for as long as some fish believe in it.
      belief = max(rock * rock_weight / total, 0.55 * rock / (rock + 14))
      rgba(1 - water / total, rock + water, belief * (1 - real), (rock + 0.001) * real)
    })
  })
}

// No fish has felt the middle of a boulder, so its ghost would be hollow. This spreads a ghost over
// the cells nearby that were once rock.
fn fill_ghosts(edit frame: Frame, cells: Texture, wide: Texture, habitat: Habitat) -> Texture {
  carved = gpu.Buffer.of(habitat.carved)
  frame.render_to_texture(columns, rows, transparent, (edit pass) => {
    pass.fill_with_alpha(:replace, pixel => {
      cell = cells.load(pixel.column(), pixel.row())
      index = space.nearest_cell(pixel.position_2d()).index()
      is_removed = F32(carved.items()[index]) * (1 - is_real(cell))
      Rgba {
        ..cell,
        b: max(cell.b, min(wide.sample(pixel.uv).b * 2.3, 0.9) * is_removed),
        a: is_real(cell),
      }
    })
  })
}

fn is_real(cell: Rgba) -> F32 {
  if cell.a > 0 { 1 } else { 0 }
}

// `spacing` is the distance between samples, in cells.
fn blur(edit frame: Frame, texture: Texture, spacing: F32) -> Texture {
  across = smear(edit frame, texture, vec2(spacing, 0))
  smear(edit frame, across, vec2(0, spacing))
}

fn smear(edit frame: Frame, texture: Texture, step: Vec2) -> Texture {
  frame.render_to_texture(columns, rows, transparent, (edit pass) => {
    pass.fill_with_alpha(:replace, pixel => {
      var sum = transparent, total: F32 = 0
      for k in -4..=4 {
        weight = exp(F32(k * k) / -9)
        sum += texture.sample(pixel.uv + step * F32(k) / cave_size) * weight
        total += weight
      }

      sum / total
    })
  })
}

pub fn Chart.at(self, at: Vec2) -> Reading {
  texel = @sharp.sample(at / cave_size)
  Reading { solid: texel.r, votes: texel.g, ghost: texel.b, real: texel.a }
}

pub fn Chart.around(self, at: Vec2) -> Surroundings {
  texel = @wide.sample(at / cave_size)

  // A texture's edge is stretched outward, so the walls have to be faded out beyond it.
  beyond = ((at - cave_size / 2).abs() - cave_size / 2).max(Vec2.zero()).length()
  Surroundings {
    solid: texel.r,
    votes: texel.g,
    ghost: texel.b,
    wall_votes: texel.a * exp(-beyond),
  }
}

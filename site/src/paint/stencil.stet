// A stone's shape, in a form that a shader can read.
import gpu
import shading { Vec2, Vec3, exp, floor, ln, vec2 }
import ../life/shape { Outline, Shape }

// A carved edge is found from the cells that are this near. Their weights fall off this fast.
const search = 3
const falloff: F32 = 3

// Distances are measured from this far above the cells, or the edge would ripple from cell to cell.
const rounding: F32 = 0.4

// `mask` is a square that reaches `span` cells each way from the center's cell. It has 1 for each
// of the shape's blocks, and 0 elsewhere.
pub type Stencil {
  pub readonly outline: Outline,
  is_carved: Bool,
  span: F32,
  mask: gpu.Buffer<u32>,
}

pub fn Stencil.new(shape: Shape) -> Stencil {
  span = shape.outline.span()
  side = span * 2 + 1
  var mask = List.filled(side * side, u32(0))
  for block in shape.blocks { mask[(block.down + span) * side + block.across + span] = 1 }
  Stencil {
    outline: shape.outline,
    is_carved: shape.is_carved,
    span: F32(span),
    mask: gpu.Buffer.of(mask),
  }
}

fn Stencil.has_block(self, offset: Vec2) -> Bool {
  if offset.max_abs_component() > @span { return false }
  index = (offset.y + @span) * (@span * 2 + 1) + offset.x + @span
  @mask.items()[index.to_int_clamped()] == 1
}

// This is 1 on the stone's edge, less inside it, and grows by 1 for each radius.
pub fn Stencil.reach(self, at: Vec2) -> F32 {
  if not @is_carved { return @outline.reach(at) }

  // Each sum is ruled by its nearest cell, so their ratio tells how far off the edge is.
  point = at - @outline.center.map(floor)
  var stone = exp(-falloff * (search + 0.5)), water = stone
  for down in -search..=search {
    for across in -search..=search {
      offset = point.map(floor) + vec2(F32(across), F32(down))
      weight = exp(-falloff * Vec3.of(offset + 0.5 - point, rounding).length())
      if @has_block(offset) { stone += weight } else { water += weight }
    }
  }

  1 + ln(water / stone) / falloff / @outline.radius
}

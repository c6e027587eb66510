// The shape of a stone, wherever it is: in the water, over rock or in the hand.
import bytes { Bytes }
import shading { Vec2, floor, round, sin, vec2 }
import ../rules/grid { Cell, Column, Row }

// No stone is larger than the hall's boulder.
const largest_radius: F32 = 9

// A lumpy circle. `lumps` is any number, and chooses the shape.
pub data Outline { center: Vec2, radius: F32, lumps: F32 }

// This is 0 at the center and 1 on the outline.
pub fn Outline.reach(self, at: Vec2) -> F32 {
  offset = at - @center
  angle = offset.y.atan2(offset.x + 0.0001)
  bulge = sin(angle * 2 + @lumps) * 0.14 + sin(angle * 3 + @lumps * 7) * 0.08
  offset.length() / (@radius * (1 + bulge))
}

// No part of it is further than this from the center.
pub fn Outline.extent(self) -> F32 { @radius * 1.3 }

// The same, in whole cells.
pub fn Outline.span(self) -> Int { @extent().to_int_clamped() + 1 }

// One cell of a shape, counted from the cell that has the outline's center.
pub data Block { across: Int, down: Int }

pub fn Outline.middle_of(self, block: Block) -> Vec2 {
  @center.map(floor) + vec2(F32(block.across), F32(block.down)) + 0.5
}

// `blocks` has all that's inside the outline and hasn't been cut out, row by row.
pub type Shape {
  pub readonly outline: Outline,
  pub readonly blocks: List<Block>,
  pub readonly is_carved: Bool = false,
}

pub Shape is Bytes

pub fn Shape.new(outline: Outline) -> Shape {
  span = outline.span()
  var blocks = List<Block>()
  for down in -span..=span {
    for across in -span..=span {
      block = Block { across, down }
      if outline.reach(outline.middle_of(block)) <= 1 { blocks.push(block) }
    }
  }

  Shape { outline, blocks }
}

// A shape that isn't carved has to be whole, or a move would make it grow.
pub fn Shape.is_sound(self) -> Bool {
  Outline { center, radius, lumps } = @outline
  if not [center.x, center.y, lumps].all(F32.is_finite) or not (1 <= radius <= largest_radius) {
    return false
  }

  if not @is_carved { return @blocks == Shape(@outline).blocks }
  span = @outline.span()
  @blocks.all(block => -span <= block.across <= span and -span <= block.down <= span)
    and Set.of(@blocks).size == @blocks.size
}

pub fn Shape.middles(self) -> List<Vec2> { @blocks.map(block => @outline.middle_of(block)) }

// The cells that it covers, leaving out any that are off the grid.
pub fn Shape.cells(self) -> List<Cell> {
  @middles().filter_map(middle => {
    at = middle.map(floor)
    Cell { x: try Column.of(at.x.to_int_clamped()), y: try Row.of(at.y.to_int_clamped()) }
  })
}

// Takes away what's inside a circle.
pub fn Shape.cut(edit self, radius: F32, at: Vec2) {
  // A cut adds nothing, and one that takes anything away is never forgotten.
  claim every block in @blocks { (old @blocks).has(block) }
  claim @is_carved == (old @is_carved or @blocks.size < old @blocks.size)

  if (at - @outline.center).length() > @outline.extent() + radius { return }
  count = @blocks.size
  @blocks.retain(block => (@outline.middle_of(block) - at).length() >= radius)
  if @blocks.size < count { @is_carved = true }
}

// A carved shape moves by whole cells, since it would gain or lose some if it lay between them.
pub fn Shape.moved_to(take self, center: Vec2) -> Shape {
  claim if old @is_carved { result.is_carved and result.blocks == old @blocks }

  if not @is_carved { return Shape(Outline { ..@outline, center }) }
  nearest = @outline.center + (center - @outline.center).map(round)
  Shape { ..self, outline: Outline { ..@outline, center: nearest } }
}

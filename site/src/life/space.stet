// Steering and drawing use vectors, measured in cells. These convert them to and from the whole
// numbers that the rules use.
import math { tau }
import random { Rng }
import shading { Vec2, direction, vec2 }
import ../rules/cave { Cave }
import ../rules/grid { Cell, Column, Point, Row, Stride, columns, grains_per_cell, rows }

pub const cave_size: Vec2 = vec2(columns, rows)

pub fn position(point: Point) -> Vec2 { vec2(F32(point.x), F32(point.y)) / F32(grains_per_cell) }

pub fn center(cell: Cell) -> Vec2 { vec2(F32(cell.x) + 0.5, F32(cell.y) + 0.5) }

// The cell at this position. Past an edge of the cave, it's the nearest one inside.
pub fn nearest_cell(at: Vec2) -> Cell {
  Cell { x: at.x.to_int_clamped(0, columns - 1), y: at.y.to_int_clamped(0, rows - 1) }
}

// Whether a position is in the cave or not far outside it. One that isn't a number is neither.
pub fn is_near_cave(at: Vec2) -> Bool {
  -100 < at.x < cave_size.x + 100 and -100 < at.y < cave_size.y + 100
}

pub fn stride(cells: F32) -> Stride {
  (cells * F32(grains_per_cell)).round().to_int_clamped(1 - grains_per_cell, grains_per_cell - 1)
}

// The cells whose centers are inside a circle.
pub fn cells_within(radius: F32, at: Vec2) -> List<Cell> {
  (first, last) = (nearest_cell(at - radius), nearest_cell(at + radius))
  var cells = List<Cell>()
  for y in first.y..=last.y {
    for x in first.x..=last.x {
      if (center(Cell { x, y }) - at).length() < radius { cells.push(Cell { x, y }) }
    }
  }

  cells
}

// The cells of water that share a side with a cell.
pub fn water_beside(cell: Cell, cave: Cave) -> List<Cell> {
  [(1, 0), (-1, 0), (0, 1), (0, -1)]
    .filter_map(((dx, dy)) => cell.offset(dx, dy))
    .filter(next => not cave.is_rock(next))
}

pub fn between(edit rng: Rng, low: F32, high: F32) -> F32 { low + F32(rng.float()) * (high - low) }

// Any point of a circle is as likely as any other.
pub fn somewhere_within(edit rng: Rng, radius: F32, at: Vec2) -> Vec2 {
  angle = between(edit rng, 0, tau)
  at + direction(angle) * (between(edit rng, 0, 1).sqrt() * radius)
}

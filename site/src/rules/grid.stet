// The cave is a grid of square cells, with x running right and y running down. The rules measure
// everything in whole numbers, so that they can be proved.

pub const columns = 320
pub const rows = 200
pub const cell_count = columns * rows

// A fish's position is finer than the grid, with this many grains to a cell's side.
pub const grains_per_cell = 256

pub type Column = Int where 0 <= it < columns
pub type Row = Int where 0 <= it < rows
pub type CellIndex = Int where 0 <= it < cell_count

// A distance across or down, in cells.
pub type Offset = Int where -columns <= it <= columns

pub data Cell { x: Column, y: Row }

// Where the cell comes in a list that has an item for each cell, row by row.
pub fn Cell.index(self) -> CellIndex { @y * columns + @x }

// The cell that's this far away, or none if that's off the grid.
pub fn Cell.offset(self, dx: Offset, dy: Offset) -> Cell? {
  Cell { x: try Column.of(@x + dx), y: try Row.of(@y + dy) }
}

pub type GrainX = Int where 0 <= it < columns * grains_per_cell
pub type GrainY = Int where 0 <= it < rows * grains_per_cell

// One move across or down, in grains. It's shorter than a cell, so it can't jump over one.
pub type Stride = Int where -grains_per_cell < it < grains_per_cell

pub data Point { x: GrainX, y: GrainY }

pub fn Point.cell(self) -> Cell {
  claim 0 <= @x - result.x * 256 < 256 and 0 <= @y - result.y * 256 < 256

  Cell { x: @x / grains_per_cell, y: @y / grains_per_cell }
}

// The point that's this far away, or none if that's off the grid.
pub fn Point.moved(self, dx: Stride, dy: Stride) -> Point? {
  claim (result is not none) == (0 <= @x + dx < 320 * 256 and 0 <= @y + dy < 200 * 256)
  claim if result is some(to) { to.x == @x + dx and to.y == @y + dy }

  Point { x: try GrainX.of(@x + dx), y: try GrainY.of(@y + dy) }
}

pub fn Cell.middle(self) -> Point {
  half = grains_per_cell / 2
  Point { x: @x * grains_per_cell + half, y: @y * grains_per_cell + half }
}

// The real cave, which no fish sees more than a few cells of.
import bytes { Bytes }
import ./grid { Cell }

// `solid` has 1 for rock and 0 for water, since numbers are much quicker than Bools to send to a
// GPU.
pub type Cave { pub readonly solid: List<u32> } where solid.size == grid.cell_count

pub Cave is Bytes

// A cave starts as unbroken rock.
pub fn Cave.new() -> Cave {
  claim every cell: Cell { result.is_rock(cell) }

  Cave { solid: List.filled(grid.cell_count, u32(1)) }
}

pub fn Cave.is_rock(self, cell: Cell) -> Bool { @solid[cell.index()] == 1 }

pub spec fn Cave.has_all_rock_of(self, other: Cave) -> Bool {
  every cell: Cell {
    if other.is_rock(cell) { @is_rock(cell) }
  }
}

pub fn Cave.set_rock(edit self, cell: Cell, is_rock: Bool) {
  claim every other: Cell {
    @is_rock(other) == (if other == cell { is_rock } else { (old self).is_rock(other) })
  }

  @solid[cell.index()] = if is_rock { 1 } else { 0 }
}

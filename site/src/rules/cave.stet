// The real cave, which no fish sees more than a few cells of.
import ./grid { Cell }

pub type Cave { solid: List<Bool> } where solid.size == grid.cell_count

// A cave starts as unbroken rock.
pub fn Cave.new() -> Cave { Cave { solid: List.filled(grid.cell_count, true) } }

pub fn Cave.is_rock(self, cell: Cell) -> Bool { @solid[cell.index()] }

pub fn Cave.set_rock(edit self, cell: Cell, is_rock: Bool) {
  claim every other: Cell {
    @is_rock(other) == (if other == cell { is_rock } else { (old self).is_rock(other) })
  }

  @solid[cell.index()] = is_rock
}

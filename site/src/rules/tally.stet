// The combined memory of all the fish, from which the cave is painted. For each cell, it counts the
// fish that remember rock there, and those that remember water.
import ./grid { Cell }

pub type Belief = unknown | water | rock

pub type Tally { pub readonly rock: List<i32>, pub readonly water: List<i32> }
  where rock.size == grid.cell_count and water.size == grid.cell_count

pub fn Tally.new() -> Tally {
  Tally { rock: List.filled(grid.cell_count, i32(0)), water: List.filled(grid.cell_count, i32(0)) }
}

pub fn Tally.rock_votes(self, cell: Cell) -> i32 { @rock[cell.index()] }

pub fn Tally.water_votes(self, cell: Cell) -> i32 { @water[cell.index()] }

// Records that one fish has changed its mind about a cell.
pub fn Tally.move_vote(edit self, cell: Cell, from: Belief, to: Belief) {
  if from == :rock { @rock[cell.index()] -= 1 }
  if from == :water { @water[cell.index()] -= 1 }
  if to == :rock { @rock[cell.index()] += 1 }
  if to == :water { @water[cell.index()] += 1 }
}

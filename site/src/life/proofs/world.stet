// Joins the strides of one step into a path.
part of world

// A path starts with the stride that each fish chooses for itself.
proof fn first_stride(start: Habitat, after: Habitat) {
  require after.fish.size == start.fish.size
  require every index, was in start.fish { has_come_from(was.at, after.fish[index], start.cave) }
  claim have_swum(1, start, after)
}

// A stride that's clear now was also clear at the start, when there was less rock.
proof fn next_stride(strides: Int, start: Habitat, before: Habitat, after: Habitat) {
  require strides >= 0, have_swum(strides, start, before), before.cave.has_all_rock_of(start.cave)
  require after.fish.size == before.fish.size
  require every index, was in before.fish { has_only_swum(was, after.fish[index], before.cave) }
  claim have_swum(strides + 1, start, after)

  prove every index, was in before.fish {
    is_clear_stride(was.at, after.fish[index].at, was.memory, start.cave)
  }
}

// The chisel has opened just these cells, each of which was rock or about to be.
spec fn has_taken(taken: Set<Cell>, before: World, after: World) -> Bool {
  every cell: Cell {
    (was_rock, was_closing) = (before.habitat.cave.is_rock(cell), before.mend.cells.has(cell))
    (not taken.has(cell) or was_rock or was_closing)
      and after.habitat.cave.is_rock(cell) == (was_rock and not taken.has(cell))
      and after.mend.cells.has(cell) == (was_closing and not taken.has(cell))
  }
}

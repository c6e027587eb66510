// Joins the strides of one step into a path.
part of world

// A path starts with the stride that each fish chooses for itself.
proof fn first_stride(start: Habitat, after: Habitat) {
  require after.fish.size == start.fish.size
  require every index, was in start.fish { has_come_from(was.at, after.fish[index], start.cave) }
  claim have_swum(1, start, after)
}

// A stride that's clear now was also clear at the start, when there was less rock.
proof fn next_stride(strides: Int, start: Habitat, before: Habitat, after: Habitat) {
  require strides >= 0, have_swum(strides, start, before), before.cave.has_all_rock_of(start.cave)
  require after.fish.size == before.fish.size
  require every index, was in before.fish { has_only_swum(was, after.fish[index], before.cave) }
  claim have_swum(strides + 1, start, after)

  prove every index, was in before.fish {
    is_clear_stride(was.at, after.fish[index].at, was.memory, start.cave)
  }
}

// Fills in all the water that can be reached from a cell.
fn flood(edit cave: Cave, start: Cell) {
  var waiting: List<Cell> = [start]
  while waiting.pop() is some(cell) {
    if cave.is_rock(cell) { continue }
    cave.set_rock(cell, true)
    for (dx, dy) in [(1, 0), (-1, 0), (0, 1), (0, -1)] {
      if cell.offset(dx, dy) is some(next) { waiting.push(next) }
    }
  }
}

test "the chambers are all joined, and the grottoes are sealed" {
  seed = u16(each(0..24) * 2731)
  var cave = dig(seed)
  expect chambers.all(room => not cave.is_rock(space.nearest_cell(room.center)))

  flood(edit cave, space.nearest_cell(chambers[0].center))
  expect chambers.all(room => cave.is_rock(space.nearest_cell(room.center)))
  expect grottoes.all(room => not cave.is_rock(space.nearest_cell(room.center)))

  // The water that's left is exactly the grottoes'.
  sealed = grottoes.flat_map(room => water_of(room, seed))
  expect not sealed.any(cell => cave.is_rock(cell))
  expect sealed.size == cave.solid.count(solid => solid == 0)
}

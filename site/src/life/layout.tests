import ../testing/worlds { fill_in }

test "the chambers are all joined, and the grottoes are sealed" {
  seed = u16(each(0..24) * 2731)
  var cave = dig(seed)
  expect chambers.all(room => not cave.is_rock(space.nearest_cell(room.center)))

  fill_in(edit cave, space.nearest_cell(chambers[0].center))
  expect chambers.all(room => cave.is_rock(space.nearest_cell(room.center)))
  expect grottoes.all(room => not cave.is_rock(space.nearest_cell(room.center)))

  // The water that's left is exactly the grottoes'.
  sealed = grottoes.flat_map(room => water_of(room, seed))
  expect not sealed.any(cell => cave.is_rock(cell))
  expect sealed.size == cave.solid.count(solid => solid == 0)
}

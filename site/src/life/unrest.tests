test "a cave that's left alone drips food and moves a boulder, but a busy one doesn't" {
  is_busy = each(false, true)
  var world = World(1), unrest = Unrest(1), tremors = 0
  before = world.boulders.map(stone => stone.outline)
  for _ in 0..600 {
    if is_busy { unrest.postpone() }
    if unrest.advance(edit world, 0.1) { tremors += 1 }
  }

  expect tremors == (if is_busy { 0 } else { 1 })
  expect world.food.crumbs.is_empty() == is_busy
  expect world.boulders.size == before.size
  expect world.boulders.count(stone => not before.has(stone.outline)) == tremors
}

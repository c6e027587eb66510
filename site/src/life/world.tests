import shading { vec2 }
import ../testing/landmarks { alcove, bedrock, grotto, hall }
import ../testing/worlds { fish_within, is_rock, run }

test "a new world has thousands of fish, and a boulder in the middle of its hall" {
  world = World(each(0, 7, 65535))
  expect world.habitat.fish.size > 2000
  expect is_rock(world, hall) and world.boulders.any(stone => stone.is_under(hall))
}

test "a stone that's dropped on a crowd drives it off, and can be lifted out again" {
  var world = World(1)
  stone = world.lift_stone(hall) else panic("the hall has no boulder")
  expect not is_rock(world, hall) and world.lift_stone(hall) is none

  (before, spot) = (copy world.habitat.cave, alcove)
  expect fish_within(world.habitat, 6, spot) > 10
  world.drop_stone(stone.moved_to(spot))
  run(edit world, 2s)
  expect space.cells_within(6, spot).all(cell => world.habitat.cave.is_rock(cell))

  expect world.lift_stone(spot) is not none
  expect world.habitat.cave == before
}

test "lifting a stone that leans on a wall leaves the wall whole" {
  var world = World(1), spot = vec2(142, 170)
  while not is_rock(world, spot + vec2(0, 2)) { spot.y += 1 }
  before = copy world.habitat.cave
  world.drop_stone(world.pick_stone(spot))
  run(edit world, 3s)
  expect world.lift_stone(spot) is not none
  expect world.habitat.cave == before
}

test "of two stones that touch, the one that's pressed is the one that's lifted" {
  var world = World(1)
  older = world.boulders[0].shape.outline
  var spot = copy older.center
  while is_rock(world, spot) { spot.x += 0.25 }
  before = copy world.habitat.cave
  newer = world.pick_stone(spot)
  world.drop_stone(newer)
  run(edit world, 3s)
  expect is_rock(world, spot)
  expect world.lift_stone(spot) == newer and world.habitat.cave == before

  // A press just beside a stone still finds it.
  expect world.lift_stone(spot)?.outline == older
}

test "carving opens a passage that no fish knows of yet, and leaves the cave's rim" {
  var world = World(1)
  world.carve(vec2(225, 40), vec2(225, -20))
  for y in 4..40 { expect not is_rock(world, vec2(225, F32(y))) }
  expect is_rock(world, vec2(225, 3)) and is_rock(world, vec2(231, 10))
  expect world.habitat.tally.water_votes(space.nearest_cell(vec2(225, 20))) == 0
}

test "a boulder that's carved away is gone" {
  var world = World(1)
  count = world.boulders.size
  center = world.boulders[1].shape.outline.center
  for y in [F32(-2), 2] { world.carve(center + vec2(-3, y), center + vec2(3, y)) }
  world.step()
  expect world.boulders.size == count - 1
}

test "food lures fish down a new passage, and each bite feeds one of them" {
  var world = World(1)
  (mouth, end) = (vec2(192, 86), vec2(192, 46))
  world.carve(mouth, end)
  run(edit world, 5s)
  world.drop_food(end, 2)
  run(edit world, 18s)
  expect world.food.crumbs.is_empty()
  expect world.school.minds.count(mind => mind.fullness > 0) == 28
}

test "food lures settled fish all the way into a grotto" {
  set_time_limit(5m)
  var world = World(1)
  run(edit world, 60s)
  world.carve(vec2(190, 80), grotto)
  for y in [F32(64), 42, 24] { world.drop_food(vec2(190, y), 9) }
  run(edit world, 40s)
  expect fish_within(world.habitat, 10, grotto) > 0
}

test "cruising fish keep out of a boulder's ghost, until they've learned that it's water" {
  set_time_limit(5m)
  var world = World(1)
  run(edit world, 90s)
  stone = world.lift_stone(hall)?.outline else panic("the hall has no boulder")
  at_first = count_cruisers(edit world, stone)
  run(edit world, 90s)
  expect count_cruisers(edit world, stone) > at_first * 2
}

// Adds up the cruising fish that are inside an outline, once a second for ten seconds.
fn count_cruisers(edit world: World, outline: Outline) -> Int {
  var count = 0
  for _ in 0..10 {
    run(edit world, 1s)
    for index, mind in world.school.minds {
      is_cruising = mind.manner() == :cruising and mind.curiosity == 0
      if is_cruising and outline.reach(world.fish_position(index)) < 0.8 { count += 1 }
    }
  }

  count
}

test "food that's dropped in the hall feeds its fish, however much lies in a sealed grotto" {
  set_time_limit(5m)
  var world = World(1)
  spot = vec2(160, 102)
  for _ in 0..50 { world.drop_food(grotto, 9) }
  run(edit world, 1s)
  crumbs = copy world.food.crumbs
  world.drop_food(bedrock, 9)
  expect world.food.crumbs == crumbs and crumbs.size == 400

  world.drop_food(spot, 9)
  expect world.food.crumbs.size == 400
  expect world.food.crumbs.count(crumb => (crumb.at - spot).length() < 5) == 9
  run(edit world, 5s)
  expect world.school.minds.any(mind => mind.fullness > 0 and (mind.home - spot).length() < 10)
}

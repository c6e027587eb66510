// What a wall that comes back does to the fish and the stones that are in its way.
import shading { Vec2, vec2 }
import ../testing/landmarks { bedrock, grotto, hall }
import ../testing/worlds { fish_within, least_room, run }
import ./world { World }

// This is clear of the chamber's boulders. A passage north from it comes to a dead end, and then to
// the grotto.
const chamber = vec2(190, 68)
const dead_end = vec2(190, 44)

// Cuts from the chamber, and lures a crowd to the far end. Returns the cut.
fn crowded_cut(edit world: World, end: Vec2) -> List<Cell> {
  cut = world.carve(chamber, end)
  for share in [F32(0.4), 0.7, 1] { world.drop_food(chamber.mix(end, share), 9) }
  run(edit world, 14s)
  expect fish_within(world.habitat, 8, end) > 0
  cut
}

test "a wall sweeps a feeding crowd out of a passage, and is whole within five seconds" {
  set_time_limit(5m)
  var world = World(each(1, 7))
  before = copy world.habitat.cave
  world.restore_wall(crowded_cut(edit world, each(dead_end, grotto)))
  run(edit world, 5s)
  expect world.habitat.cave == before and world.mend.cells.is_empty()
  expect least_room(world.habitat) >= 100
}

test "a wall closes along the whole side of a busy chamber" {
  set_time_limit(5m)
  var world = World(1), cut = List<Cell>()
  before = copy world.habitat.cave
  for y in 50..150 by 8 { cut += world.carve(vec2(20, F32(y)), vec2(300, F32(y))) }
  run(edit world, 10s)
  world.restore_wall(cut)
  run(edit world, 5s)
  expect cut.size > 10_000 and cut.all(cell => world.habitat.cave.is_rock(cell))
  expect least_room(world.habitat) >= 100
}

test "fish that a boulder has shut in keep their water, which closes once they can leave" {
  set_time_limit(5m)
  var world = World(1)
  stone = world.lift_stone(hall) else panic("the hall has no boulder")
  cut = crowded_cut(edit world, dead_end + vec2(22, -24))
  plug = stone.moved_to(chamber.mix(dead_end + vec2(22, -24), 0.62))
  world.drop_stone(plug)
  run(edit world, 2s)
  world.restore_wall(cut)
  run(edit world, 2s)
  expect world.mend.cells.size >= 100 and not world.mend.is_closing()
  expect least_room(world.habitat) >= 100

  // They aren't swept into the boulder's place while it's in the hand.
  waiting = copy world.habitat.cave
  _ = world.lift_stone(plug.outline.center)
  run(edit world, 2s)
  world.drop_stone(plug)
  run(edit world, 2s)
  expect world.habitat.cave == waiting

  way_out = world.carve(dead_end + vec2(22, -24), vec2(260, 40))
  run(edit world, 4s)
  expect world.mend.cells.is_empty()
  world.restore_wall(way_out)
  run(edit world, 5s)
  expect (cut + way_out).all(cell => world.habitat.cave.is_rock(cell))
}

test "a stone that's dropped just before or after the wall starts to close keeps its cells" {
  var world = World(1)
  stone = (world.lift_stone(hall) else panic("the hall has no boulder")).moved_to(bedrock)
  cut = world.carve(vec2(212, 12), vec2(232, 12))
  is_stone_first = each(false, true)
  if is_stone_first { world.drop_stone(stone) }
  world.restore_wall(cut)
  if not is_stone_first { world.drop_stone(stone) }
  run(edit world, 1s)
  expect cut.all(cell => world.habitat.cave.is_rock(cell))
  _ = world.lift_stone(bedrock)
  expect cut.all(cell => world.habitat.cave.is_rock(cell) != stone.cells().has(cell))
}

test "the chisel takes a wall that has yet to close, just as it would have once it had" {
  var world = World(1)
  before = copy world.habitat.cave
  world.restore_wall(world.carve(vec2(212, 12), vec2(232, 12)))
  run(edit world, each(0s, 1s))
  hole = world.carve(bedrock, bedrock)
  run(edit world, 1s)
  expect hole.size == 80 and not hole.any(cell => world.habitat.cave.is_rock(cell))
  world.restore_wall(hole)
  run(edit world, 1s)
  expect world.habitat.cave == before
}

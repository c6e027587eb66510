// What the whole shoal does when a boulder is lifted. Every fish counts, whatever it's doing, since
// the viewer sees them all.
import random
import ../testing/landmarks { hall }
import ../testing/worlds { rock_votes, run }
import ./shape { Outline, Shape }
import ./space
import ./world { World }

const caves: [u16; _] = [1, 7, 300]

fn lift_from_hall(edit world: World) -> Outline {
  world.lift_stone(hall)?.outline else panic("the hall has no boulder")
}

// Counts the fish that are inside the outlines, once a second.
fn count_fish(edit world: World, outlines: [Outline], seconds: Int) -> List<Int> {
  var counts = List<Int>()
  for _ in 0..seconds {
    run(edit world, 1s)
    counts.push(
      world.habitat.fish.count(fish => outlines.any(one => one.reach(space.position(fish.at)) <= 1))
    )
  }

  counts
}

fn votes_for(world: World, ghost: Outline) -> Int {
  rock_votes(world.habitat, Shape(ghost).cells())
}

fn inspectors_at_rim(world: World, outline: Outline) -> Int {
  var count = 0
  for index, mind in world.school.minds {
    if mind.curiosity > 0 and 0.8 < outline.reach(world.fish_position(index)) < 1.5 { count += 1 }
  }

  count
}

test "the ghost of a boulder that has stood for 30 seconds is a hole in the shoal" {
  set_time_limit(5m)
  var world = World(each(caves))
  run(edit world, 30s)
  ghost = lift_from_hall(edit world)
  counts = count_fish(edit world, [ghost], 10)
  expect counts.sum() <= 12 * 10 and counts.all(count => count <= 20)
}

test "an old boulder's ghost is a hole with inspectors at its rim, and fills as they wear it away" {
  set_time_limit(20m)
  var world = World(each(caves))
  run(edit world, 120s)
  ghost = lift_from_hall(edit world)
  believed = votes_for(world, ghost)
  var counts = count_fish(edit world, [ghost], 5)
  expect inspectors_at_rim(world, ghost) >= 5
  counts += count_fish(edit world, [ghost], 5)
  expect counts.sum() <= 12 * 10 and counts.all(count => count <= 20)

  run(edit world, 20s)
  expect votes_for(world, ghost) * 2 >= believed

  run(edit world, 270s)
  expect votes_for(world, ghost) * 5 < believed
  expect count_fish(edit world, [ghost], 20).sum() >= 20 * 20
}

test "the ghost of every boulder that a cave begins with is under a fifth after ten minutes" {
  set_time_limit(30m)
  var world = World(each(2, 6))
  run(edit world, 120s)

  // An outline can take in some of a wall, which is no ghost.
  ghosts = world.boulders.map(stone => stone.shape.cells().filter(cell => stone.has_cell(cell)))
  believed = ghosts.map(cells => rock_votes(world.habitat, cells))
  lift_all(edit world, world.boulders.map(stone => stone.shape.outline))
  expect ghosts.size == 12 and world.boulders.is_empty()

  run(edit world, 600s)
  for index, cells in ghosts {
    expect rock_votes(world.habitat, cells) * 5 < believed[index]
  }
}

test "a boulder that no fish has felt leaves no hole" {
  set_time_limit(10m)
  var world = World(each(caves))
  patch = lift_from_hall(edit world)
  run(edit world, 120s)
  expect count_fish(edit world, [patch], 10).sum() >= 20 * 10
}

// The last two stand in water that the fish already know: a new stone, or a large boulder that's
// been away for a long time.
type Stones = large | small | dropped | put_back

fn lift_all(edit world: World, outlines: [Outline]) {
  for outline in outlines { expect world.lift_stone(outline.center) is not none }
}

// Each case has a stone in each of six chambers, and draws its own cave and time.
test "fresh ghosts of every kind hold at most a third as many fish as open water" {
  set_time_limit(20m)
  kind = each(Stones.all)
  var rng = random.new(u16(each(0..2) * Stones.all.size + Int(kind)))
  var world = World(u16(rng.below(65536)))
  var outlines = world.boulders.map(stone => stone.shape.outline)
  outlines.retain(outline => (outline.radius < 5) == (kind == :small))
  var open_water = copy world
  lift_all(edit open_water, outlines)
  if kind is :dropped | :put_back {
    run(edit open_water, if kind == :dropped { 30s } else { 150s })
    world = copy open_water
    for edit outline in outlines {
      if kind == :dropped { outline = world.pick_stone(outline.center).outline }
      world.drop_stone(Shape(outline))
    }
  }

  standing = 30s + 1s * rng.below(10)
  run(edit world, standing)
  run(edit open_water, standing)
  lift_all(edit world, outlines)
  in_ghosts = count_fish(edit world, outlines, 10).sum()
  in_open_water = count_fish(edit open_water, outlines, 10).sum()
  expect in_open_water > 100 and in_ghosts * 3 <= in_open_water
}

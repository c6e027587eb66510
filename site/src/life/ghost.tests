// What the whole shoal does when a boulder is lifted. Every fish counts, whatever it's doing, since
// the viewer sees them all.
import shading { vec2 }
import ./boulder { Outline }
import ./space
import ./world { World }

const caves: [u16; _] = [1, 7, 300]

fn run(edit world: World, seconds: Int) {
  for _ in 0..seconds * 60 { world.step() }
}

fn lift_from_hall(edit world: World) -> Outline {
  world.lift_stone(vec2(136, 102)) else panic("the hall has no boulder")
}

// Counts the fish that are inside the outlines, once a second.
fn count_fish(edit world: World, outlines: [Outline], seconds: Int) -> List<Int> {
  var counts = List<Int>()
  for _ in 0..seconds {
    run(edit world, 1)
    counts.push(
      world.habitat.fish.count(fish => outlines.any(one => one.reach(space.position(fish.at)) <= 1))
    )
  }

  counts
}

fn rock_votes(world: World, outline: Outline) -> Int {
  space.cells_within(outline.radius * 1.3, outline.center)
    .filter(cell => outline.reach(space.center(cell)) <= 1)
    .sum(cell => Int(world.habitat.tally.rock_votes(cell)))
}

fn inspectors_at_rim(world: World, outline: Outline) -> Int {
  var count = 0
  for index, mind in world.school.minds {
    if mind.curiosity > 0 and 0.8 < outline.reach(world.fish_position(index)) < 1.5 { count += 1 }
  }

  count
}

test "the ghost of a boulder that has stood for 30 seconds is a hole in the shoal" {
  set_time_limit(5m)
  var world = World(each(caves))
  run(edit world, 30)
  ghost = lift_from_hall(edit world)
  counts = count_fish(edit world, [ghost], 10)
  expect counts.sum() <= 12 * 10 and counts.all(count => count <= 20)
}

test "an old boulder's ghost is a hole with inspectors at its rim, and fills as they wear it away" {
  set_time_limit(20m)
  var world = World(each(caves))
  run(edit world, 120)
  ghost = lift_from_hall(edit world)
  believed = rock_votes(world, ghost)
  var counts = count_fish(edit world, [ghost], 5)
  expect inspectors_at_rim(world, ghost) >= 5
  counts += count_fish(edit world, [ghost], 5)
  expect counts.sum() <= 12 * 10 and counts.all(count => count <= 20)

  run(edit world, 20)
  expect rock_votes(world, ghost) * 2 >= believed

  run(edit world, 270)
  expect rock_votes(world, ghost) * 5 < believed
  expect count_fish(edit world, [ghost], 20).sum() >= 20 * 20
}

test "a boulder that no fish has felt leaves no hole" {
  set_time_limit(10m)
  var world = World(each(caves))
  patch = lift_from_hall(edit world)
  run(edit world, 120)
  expect count_fish(edit world, [patch], 10).sum() >= 20 * 10
}

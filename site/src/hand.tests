import shading { vec2 }
import ./life/space

const hall = vec2(136, 102)
const alcove = vec2(122, 31)

fn after(touches: [Touch]) -> World {
  var world = World(1), hand = Hand()
  for touch in touches { hand.apply(touch, edit world) }
  for _ in 0..120 { world.step() }
  world
}

fn is_rock(world: World, at: Vec2) -> Bool { world.habitat.cave.is_rock(space.nearest_cell(at)) }

test "dragging a boulder moves it, and pressing the water adds one" {
  count = World(1).boulders.size
  moved = after([:press(:stone, hall), :move(alcove), :release])
  expect not is_rock(moved, hall) and is_rock(moved, alcove) and moved.boulders.size == count

  added = after([:press(:stone, alcove), :release])
  expect is_rock(added, hall) and is_rock(added, alcove) and added.boulders.size == count + 1
}

test "a boulder that's dropped on rock, or outside the cave, is gone" {
  world = after([:press(:stone, hall), :move(each(vec2(225, 10), vec2(-500, 900))), :release])
  expect world.boulders.size == World(1).boulders.size - 1
}

test "the chisel cuts all along a quick drag, and only while it's pressed" {
  world = after([:press(:carve, vec2(210, 8)), :move(vec2(210, 40)), :release, :move(vec2(230, 8))])
  expect not is_rock(world, vec2(210, 24)) and is_rock(world, vec2(230, 8))
}

import random
import shading { vec2 }
import ./testing/games { apply, drag }
import ./testing/landmarks { alcove, bedrock, grotto, hall }
import ./testing/worlds { is_rock, run }

fn after(touches: [Touch]) -> World {
  var world = World(1)
  apply(edit world, touches)
  run(edit world, 2s)
  world
}

test "dragging a boulder moves it, and pressing the water adds one" {
  count = World(1).boulders.size
  moved = after(drag(:stone, hall, alcove))
  expect not is_rock(moved, hall) and is_rock(moved, alcove) and moved.boulders.size == count

  added = after([:press(:stone, alcove), :release])
  expect is_rock(added, hall) and is_rock(added, alcove) and added.boulders.size == count + 1
}

test "a boulder that's dropped on rock, or outside the cave, is gone" {
  world = after(drag(:stone, hall, each(vec2(225, 10), vec2(-500, 900))))
  expect world.boulders.size == World(1).boulders.size - 1
}

test "the chisel cuts all along a quick drag, and only while it's pressed" {
  world = after([:press(:carve, vec2(210, 8)), :move(vec2(210, 40)), :release, :move(vec2(230, 8))])
  expect not is_rock(world, vec2(210, 24)) and is_rock(world, vec2(230, 8))
}

test "an interrupted drag leaves the cave as it was, whether it held a boulder or a new stone" {
  (from, to) = each((hall, bedrock), (hall, alcove), (alcove, alcove + vec2(4.5, 0)))
  var world = World(1), hand = Hand()
  before = copy world
  hand.apply(:press(:stone, from), edit world)
  hand.apply(:move(to), edit world)
  run(edit world, 2s)
  hand.apply(:interrupt, edit world)
  hand.apply(:release, edit world)
  run(edit world, 5s)
  expect world.habitat.cave == before.habitat.cave and world.boulders.size == before.boulders.size
}

test "carving and food stay when they're interrupted, and go no further" {
  carved = after([:press(:carve, bedrock), :interrupt, :move(bedrock + vec2(12, 0))])
  expect not is_rock(carved, bedrock) and is_rock(carved, bedrock + vec2(12, 0))
  fed = after([:press(:food, grotto), :interrupt, :move(grotto + vec2(7, 0))])
  expect fed.food.crumbs.size == 9
}

test "a press of Food drops 9 crumbs, and a move of over 6 cells drops 2 more" {
  var world = World(1)
  at = vec2(187, 23)
  apply(edit world, [:press(:food, at), :release])
  expect world.food.crumbs.size == 9
  apply(edit world, drag(:food, at, vec2(192, 23)))
  expect world.food.crumbs.size == 18
  apply(edit world, drag(:food, at, vec2(194, 23)))
  expect world.food.crumbs.size == 29
}

// A boulder is known by its lumps.
fn whereabouts(world: World, lumps: F32) -> Vec2? {
  world.boulders.first_where(stone => stone.shape.outline.lumps == lumps)?.shape.outline.center
}

test "however drags end, and however fast they come, no boulder is lost unless it's let go" {
  set_time_limit(10m)
  seed = u16(each(0..12))
  var world = World(seed), hand = Hand(), rng = random.new(seed), let_go = List<F32>()
  first = world.boulders.map(stone => stone.shape.outline)

  // There are few spots, so that stones often land on boulders, and on others that are sinking.
  spots = [first[0].center, first[1].center, first[3].center, first[5].center, alcove, bedrock]
  for _ in 0..25 {
    known = world.boulders.map(stone => stone.shape.outline)
    hand.apply(:press(:stone, spots[rng.below(spots.size)]), edit world)
    held = hand.carried?.outline else panic("the Stone tool always takes a stone")
    hand.apply(:move(spots[rng.below(spots.size)]), edit world)
    run(edit world, 500ms * rng.below(2))
    ending: Touch = [Touch.release, :interrupt, :lapse, :press(:follow, hall)][rng.below(4)]
    hand.apply(ending, edit world)
    if ending == :release { let_go.push(held.lumps) }
    if ending == :interrupt {
      expect whereabouts(world, held.lumps) == (if known.has(held) { held.center } else { none })
    }

    run(edit world, 500ms * rng.below(2))
  }

  run(edit world, 5s)
  for one in first {
    expect let_go.has(one.lumps) or whereabouts(world, one.lumps) is not none
  }
}

test "a boulder that's put back still has its place, though a larger stone has sunk over it" {
  var world = World(1), hand = Hand()
  (large, small) = (world.boulders[0].shape.outline, world.boulders[1].shape.outline)
  lift_small: [Touch] = [:press(:stone, small.center), :move(bedrock)]
  drop_large = drag(:stone, large.center, small.center)
  for touch in each(drop_large + lift_small, lift_small + [:interrupt] + drop_large) {
    hand.apply(touch, edit world)
  }

  run(edit world, 2s)
  hand.apply(:interrupt, edit world)
  run(edit world, 2s)
  expect whereabouts(world, small.lumps) == small.center
  expect world.lift_stone(small.center)?.outline == small
}

test "a press is counted once it has ended, however it ends, unless it only follows a fish" {
  var world = World(1), hand = Hand()
  tool = each(Tool.all)
  hand.apply(:press(tool, alcove), edit world)
  expect hand.edits == 0
  hand.apply(each(Touch.release, Touch.interrupt, Touch.lapse), edit world)
  hand.apply(:release, edit world)
  expect hand.edits == (if tool == :follow { 0 } else { 1 })
}

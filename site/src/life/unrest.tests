import shading { vec2 }
import ../testing/worlds { let_sink }
import ./shape { Outline, Shape }

test "a cave that's left alone drips food and moves a boulder, but a busy one doesn't" {
  is_busy = each(false, true)
  var world = World(1), unrest = Unrest(1), tremors = 0
  before = world.boulders.map(stone => stone.shape.outline)
  for _ in 0..600 {
    if is_busy { unrest.postpone() }
    if unrest.advance(edit world, 0.1) { tremors += 1 }
  }

  expect tremors == (if is_busy { 0 } else { 1 })
  expect world.food.crumbs.is_empty() == is_busy
  expect world.boulders.size == before.size
  expect world.boulders.count(stone => not before.has(stone.shape.outline)) == tremors
}

// Waits for a tremor, and returns the boulder that it has moved.
fn shake(edit unrest: Unrest, edit world: World) -> Outline {
  while not unrest.advance(edit world, 60) {}
  world.boulders[world.boulders.size - 1].shape.outline
}

fn has_room(world: World, stone: Outline) -> Bool {
  space.cells_within(stone.radius * 1.3, stone.center)
    .all(cell => not world.habitat.cave.is_rock(cell))
}

test "a tremor doesn't roll a large boulder to a spot that only has room for a small one on it" {
  var start = World(1)
  large = start.boulders[0].shape.outline
  start.drop_stone(Shape(Outline { center: large.center + vec2(6, 0), radius: 4.5, lumps: 0 }))
  let_sink(edit start)
  for seed in 0..100 {
    var world = copy start, unrest = Unrest(u16(seed))
    moved = shake(edit unrest, edit world)
    expect has_room(world, moved)
  }
}

test "a tremor doesn't roll a boulder into a sealed grotto" {
  var start = World(1)
  grotto = layout.grottoes[0]
  for stone in copy start.boulders { _ = start.lift_stone(stone.shape.outline.center) }
  start.drop_stone(Shape(Outline { center: grotto.center + vec2(0, 42), radius: 4.5, lumps: 0 }))
  let_sink(edit start)
  for seed in 0..300 {
    var world = copy start, unrest = Unrest(u16(seed))
    expect (shake(edit unrest, edit world).center - grotto.center).length() > grotto.radius
  }
}

test "each tremor rolls one boulder, through water, to where it has room" {
  seed = u16(each(0..6))
  var world = World(seed), unrest = Unrest(seed), rng = random.new(seed)
  for stone in copy world.boulders {
    world.drop_stone(
      world.pick_stone(space.somewhere_within(edit rng, 9, stone.shape.outline.center))
    )
  }

  for _ in 0..20 {
    let_sink(edit world)
    before = world.boulders.map(stone => stone.shape.outline)
    moved = shake(edit unrest, edit world)
    [was] = before.filter(one => not world.boulders.any(stone => stone.shape.outline == one)) else {
      panic("a tremor has to move just one boulder")
    }

    expect moved == Outline { ..was, center: moved.center } and has_room(world, moved)
    path = List.filled_by(200, k => space.nearest_cell(was.center.mix(moved.center, F32(k) / 199)))
    expect not path.any(cell => world.habitat.cave.is_rock(cell))
  }
}
